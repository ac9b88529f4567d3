// The page that the reader is planning: the earlier panel to add to, and the stumble to come.
import ../art/shots { earlier_shot }
import ../rules/comic { Setup }
import ../rules/props { Prop }
import ../rules/ring { Spot, spot_count }
import ../script { lines }
import ../studio
import ../words { ring_description }
import ./chips { ForceName, Recipe }
import ./panels { EarlierPanel }
import ./prop_box { PropBox }

pub view Planning(setup: Setup) {
  <article class="sheet">
    <EarlierPanel
      scene={setup.scene}
      shot={earlier_shot(setup, studio.draft_ring, 0)}
      label={ring_description(studio.draft_ring)}
    >
      <div class="spots" class.inviting={studio.held is not none and studio.spot is none}>
        for spot in 1..=spot_count { <SpotButton spot={spot}/> }
      </div>
    </EarlierPanel>
    <section class="panel forecast" aria-label="The stumble to come">
      <Forecast setup={setup}/>
      <Controls/>
    </section>
  </article>
  <div class="side"><PropBox title="Prop box" props={Prop.all}/></div>
}

view SpotButton(spot: Spot) {
  live prop = studio.draft_ring.prop_at(spot)

  <button
    class="plain spot"
    class.free={@prop is none}
    aria-label="Spot {spot}{@prop.map(it => ", {it.noun}") else ""}"
    aria-pressed={studio.spot == spot}
    on.click={studio.pick_spot(spot)}
  >
    <span class="tag">
      if @prop is some(prop) { <Recipe prop={prop}/> }
    </span>
    <span class="digit">"{spot}"</span>
  </button>
}

view Forecast(setup: Setup) {
  start = setup.stumble.start

  <div class="facts">
    <h2>"Any moment now… " <span>{lines(setup.scene).stumble}</span></h2>
    <ol>
      <li>
        "That gives a "
        <ForceName force={start.force}/>
        " up to {start.reach} spots from spot {start.from}."
      </li>
      <li>
        "Chain "
        <strong>"{setup.stumble.need} props or more"</strong>
        ", each setting off the next."
      </li>
      <li>
        "The last must "
        <ForceName force={:bounce}/>
        " him back up at spot {setup.stumble.falls_at}."
      </li>
    </ol>
  </div>
}

fn instruction() -> Text {
  match (studio.held, studio.spot) {
    (none, none) => "First, pick one prop from the box."
    (some(prop), none) => "Now pick a spot for the {prop.noun}."
    (none, some(spot)) => "Now pick a prop for spot {spot}."
    (some(prop), some(spot)) => "The {prop.noun} is on spot {spot}."
  }
}

view Controls() {
  <div class="controls">
    <p role="status">{instruction()}</p>
    <button class="primary" disabled={studio.draft is none} on.click={studio.draw_page()}>
      "Let him stumble!"
    </button>
  </div>
}
