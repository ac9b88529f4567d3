// The page that the reader is planning: the earlier panel to add to, and the stumble to come.
import icons { Icon }
import ../art/arrows { trace_of }
import ../art/pencil { fall_marks, ghost_drop, link_marks, reach_marks }
import ../art/shots { Shot, earlier_shot, leftovers_shot }
import ../projector
import ../rules/comic { Page, Setup }
import ../rules/props { Prop }
import ../rules/ring { Spot, spot_count }
import ../script { lines }
import ../studio
import ../words { leftovers_description, outcome, ring_description, whisper }
import ./chips { ForceName, Recipe }
import ./panels { EarlierPanel }
import ./picture { Picture }
import ./prop_box { PropBox }

pub view Planning(setup: Setup) {
  var seconds = 0.0
  live marks = fall_marks(setup) + reach_marks(setup, studio.draft_ring, studio.inspected)
  live arrows = studio.peeked.map(page => trace_of(page, it => it.spot, ends_below: ghost_drop))
    else link_marks(setup, studio.draft_ring, studio.inspected)

  // A slow rate is enough for a sway, and is kind to a battery.
  task sway {
    while not projector.prefers_stillness() {
      await sleep(60ms)
      @seconds = (await Window.next_frame()) / 1000.0
    }
  }

  <article class="sheet">
    <EarlierPanel
      scene={setup.scene}
      shot={Shot {
        ..earlier_shot(setup, studio.draft_ring, @seconds),
        marks: @marks,
        effects: @arrows,
      }}
      label={ring_description(studio.draft_ring)}
    >
      <div
        class="spots"
        class.inviting={studio.draft.prop is not none and studio.draft.spot is none}
      >
        for spot in 1..=spot_count { <SpotButton spot={spot}/> }
      </div>
    </EarlierPanel>
    <section class="panel forecast" aria-label="The stumble to come">
      <Forecast setup={setup}/>
      <Controls/>
    </section>
  </article>
  <div class="side">
    if studio.peeked is some(page) { <Leftovers page={page}/> }
    <PropBox title="Prop box" props={Prop.all}/>
  </div>
}

view Leftovers(page: Page) {
  <figure class="panel leftovers">
    <figcaption class="caption">"The leftovers will be…"</figcaption>
    <Picture
      subject={:shot(leftovers_shot(page))}
      width={1040}
      height={140}
      label={leftovers_description(page)}
    />
    <div class="digits" aria-hidden="true">
      for spot in 1..=spot_count { <span>"{spot}"</span> }
    </div>
  </figure>
}

view SpotButton(spot: Spot) {
  live prop = studio.draft_ring.prop_at(spot)

  <button
    class="plain spot"
    class.free={@prop is none}
    aria-label="Spot {spot}{@prop.map(it => ", {it.noun}") else ""}"
    aria-pressed={studio.draft.spot == spot}
    on.click={studio.pick_spot(spot)}
    on.dragover={event.prevent_default()}
    on.drop.prevent={studio.pick_spot(spot)}
  >
    <span class="tag">
      if @prop is some(prop) { <Recipe prop={prop} edition={studio.comic.edition}/> }
    </span>
    <span class="digit">"{spot}"</span>
  </button>
}

view Forecast(setup: Setup) {
  start = setup.stumble.start

  <div class="facts">
    <h2>"Any moment now… " <span>{lines(setup.scene).stumble}</span></h2>
    <ol>
      <li>
        "That gives a "
        <ForceName force={start.force}/>
        " up to {start.reach} spots from spot {start.from}."
      </li>
      <li>
        "Chain "
        <strong>"{setup.stumble.need} props or more"</strong>
        ", each setting off the next."
      </li>
      <li>
        "The last must "
        <ForceName force={:bounce}/>
        " him back up at spot {setup.stumble.falls_at}."
      </li>
    </ol>
  </div>
}

fn instruction() -> Text {
  if studio.tip is some(tip) { return whisper(tip) }
  if studio.peeked is some(page) { return outcome(page) }
  match (studio.draft.prop, studio.draft.spot) {
    (none, none) if studio.is_peeking => "Add a prop, and you’ll see what it would do."
    (none, none) => "Save him with one harmless detail. Pick a prop!"
    (some(prop), none) => "Now pick a spot for the {prop.noun}."
    (none, some(spot)) => "Now pick a prop for spot {spot}."
    (some(prop), some(spot)) => "The {prop.noun} is on spot {spot}."
  }
}

view Controls() {
  <div class="controls">
    <p role="status">{instruction()}</p>
    <button on.click={studio.ask_for_hint()}><Icon name={icons.lightbulb}/>"Hint"</button>
    <button aria-pressed={studio.is_peeking} on.click={studio.toggle_peek()}>
      <Icon name={icons.eye}/>"Peek"
    </button>
    <button class="primary" disabled={studio.draft.detail() is none} on.click={studio.draw_page()}>
      "Let him stumble!"
    </button>
    if studio.screen is :changing(index, _) {
      <button class="aside" on.click={studio.turn_to(index)}>"Keep it as it was"</button>
    }
    if studio.tip is some(:go_back(index, prop)) {
      <button class="aside" on.click={studio.go_back(index, prop)}>
        "Go back to page {index + 1}"
      </button>
    }
  </div>
}
