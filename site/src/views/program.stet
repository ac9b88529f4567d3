// The row of six pages along the top: how the drawn ones went, and what the rest will need.
import ../projector
import ../rules/comic { Comic, Page }
import ../rules/forecast { forecast }
import ../rules/rescue { Stumble }
import ../rules/story { Scene }
import ../script { lines }
import ../studio
import ./chips { ForceIcon }
import ./picture { Picture }

pub view Program() {
  live known = studio.preview else known_comic()
  live disasters = @known.pages.map(page => (page.setup.scene, page.setup.stumble))
    + (@known.setup().map(forecast) else [])

  // Each page keeps one button however its film ends, so that the button can keep the focus.
  <nav aria-label="The pages">
    <ol>
      for index, (scene, stumble) in @disasters key index {
        <li>
          <Ticket
            scene={scene}
            stumble={stumble}
            drawn={@known.pages.get(index)}
            can_open={index <= @known.pages.size}
            is_preview={studio.preview is not none}
          />
        </li>
      }
    </ol>
  </nav>
}

// While the film of a new or a changed page plays, the program mustn't give away what comes of it.
fn known_comic() -> Comic {
  :reading(index) = studio.screen else return studio.comic
  is_news = index == studio.comic.pages.size - 1 or index == studio.last_change?.index
  if is_news and projector.time is not none { studio.comic.up_to(index) } else { studio.comic }
}

view Ticket(scene: Scene, stumble: Stumble, drawn: Page?, can_open: Bool, is_preview: Bool) {
  (index, start) = (scene.page - 1, stumble.start)
  is_being_changed = studio.screen is :changing(open, _) and open == index
  needs = "a {start.force.name} from spot {start.from}, a fall at spot {stumble.falls_at}, and {stumble.need} props"
  summary = "{lines(scene).title}: {drawn.map(result_of) else needs}"

  <button
    class="plain ticket"
    class.coming={drawn is none}
    class.saved={drawn?.is_saved() == true}
    class.preview={is_preview}
    aria-label="{if is_preview { "Preview: " } else { "" }}Page {scene.page}, {summary}"
    data-tip={if drawn is none { some(summary) } else { none }}
    aria-current={
      if drawn is none {
        can_open and studio.open_index is none
      } else {
        studio.open_index == index
      }
    }
    aria-disabled={not can_open}
    on.click={if can_open and not is_being_changed { studio.turn_to(index) }}
  >
    <Picture subject={:thumbnail(scene)} width={128} height={112}/>
    if is_preview { <span class="stamp">"Preview"</span> }
    if drawn is some(page) {
      <strong>"Page {scene.page}"</strong>
      <small>{result_of(page)}</small>
    } else {
      <strong>"{stumble.need} props"</strong>
      <small><ForceIcon force={start.force}/>" {start.from} → {stumble.falls_at}"</small>
    }
  </button>
}

fn result_of(page: Page) -> Text {
  if page.is_saved() { "Saved by {page.accident.links.size}" } else { "In the net" }
}
