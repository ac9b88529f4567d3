// The cards that the reader chooses a prop from.
import ../rules/props { Force, Prop }
import ../studio
import ../words { capitalized, properties }
import ./chips { ForceName, Recipe }
import ./picture { Picture }

pub view PropBox(title: Str, props: [Prop]) {
  <aside class="box prop-box" aria-label={title}>
    <header>
      <h2>{title}</h2>
      for force in Force.all { <ForceName force={force}/> }
    </header>
    <div class="cards">
      for prop in props { <Card prop={prop}/> }
    </div>
    <p class="properties">
      // It may have been picked on another page, whose props aren't all here.
      if studio.inspected is some(prop) and props.has(prop) {
        {properties(prop, studio.comic.edition)}
      } else {
        "A card shows what sets the prop off ▸ and what it gives to the next one."
      }
    </p>
  </aside>
}

view Card(prop: Prop) {
  live is_in_ring = studio.setup?.ring.has(prop) == true

  <button
    class="plain prop-card"
    class.in-ring={@is_in_ring}
    aria-label="{capitalized(prop.noun)}{if @is_in_ring { ", in the ring" } else { "" }}"
    aria-pressed={studio.is_planning and studio.draft.prop == prop}
    draggable={if studio.is_planning and not @is_in_ring { "true" } else { "false" }}
    on.click={studio.pick_prop(prop)}
    on.dragstart={studio.pick_prop(prop)}
  >
    <Portrait prop={prop}/>
    <strong>{capitalized(prop.noun)}</strong>
    <Recipe prop={prop} edition={studio.comic.edition}/>
    <small>"Reach {prop.reach} · {if prop.travels { "moves" } else { "stays" }}"</small>
  </button>
}

pub view Portrait(prop: Prop) {
  <Picture subject={:portrait(prop)} width={160} height={160}/>
}
