// A page that has been drawn: the earlier panel, the accident, and a close-up of each link.
import browser
import ../art/shots { Shot, earlier_shot }
import ../film/frames { frame }
import ../film/stills { link_moment, link_still, outcome_moment, outcome_still, stumble_still }
import ../film/timing { last_moment }
import ../projector
import ../rules/comic { Page }
import ../script { lines }
import ../studio
import ../words { later_changes, leftovers_description, link_captions, outcome, ring_description }
import ./panels { EarlierPanel, WidePicture }
import ./picture { Picture }
import ./prop_box { PropBox }

pub view Reading(page: Page, index: Int) {
  var may_take_focus = true

  // A film is fitted above this box, and keeps that size afterward, so that the page doesn't jump.
  var skip_box_height: F64? = none
  live change = if studio.last_change?.index == index { studio.last_change } else { none }
  live news = @change.map(it => later_changes(it.before, studio.comic, index)) else []

  // "Turn the page" takes the focus as a page opens, but after a film only if no control has it.
  task leave_focus_to_reader {
    loop {
      await until projector.time is not none
      @may_take_focus = false
      await until projector.time is none

      // If Skip had the focus, it loses it in this draw.
      await next_draw()
      @may_take_focus = not is_control_focused()
    }
  }

  // The box's height depends on the reader's fonts, and on whether they have a touch screen.
  fn measure_skip_box(skip: HTMLElement) {
    box = skip.parent_element else return
    ResizeObserver(_ => @skip_box_height = box.get_bounding_client_rect().height).observe(box)
  }

  <article
    class="sheet"
    class.fitted={@skip_box_height is not none}
    style.--skip-box-height="{@skip_box_height else 0.0}px"
  >
    <DrawnPanels page={page} time={projector.time else last_moment(page)} film_id="film"/>
  </article>
  <div class="side">
    <section class="box closing" aria-label="What next">
      if projector.time is none {
        <p>{closing_line(page)}</p>
        if not @news.is_empty() {
          <ul aria-label="What changed on later pages">
            for sentence in @news { <li>{sentence}</li> }
          </ul>
        }
        <button class="primary" autofocus={@may_take_focus} on.click={studio.turn_to(index + 1)}>
          "Turn the page"
        </button>
        <button on.click={studio.watch()}>"Watch again"</button>
        <button on.click={studio.change_page(index)}>"Try another detail"</button>
        if @change is not none {
          <button class="undo" on.click={studio.undo_change()}>"Undo this change"</button>
        }
      } else {
        // The film may end just as this is pressed, so nothing that changes a page takes its place.
        <button autofocus on.click={projector.stop()} on.mount={measure_skip_box(element)}>
          "Skip to the end"
        </button>
        <p>"The crowd holds its breath…"</p>
      }
    </section>
    <PropBox
      title="In the ring"
      props={page.accident.earlier.details().map(detail => detail.prop)}
    />
  </div>
}

// A control is anything that Tab can reach.
fn is_control_focused() -> Bool {
  document.active_element?.as<HTMLElement>() is some(focused) and focused.tab_index >= 0
}

pub fn closing_line(page: Page) -> Text {
  script = lines(page.setup.scene)
  if page.is_saved() { script.if_saved } else { script.if_netted }
}

// Shows the page as far as the film has got by `time`.
pub view DrawnPanels(page: Page, time: F64, film_id: HtmlName? = none) {
  live captions = link_captions(page)
  live links_shown = List.filled_by(@captions.size, link_moment).count(moment => moment <= time)
  live is_over = time >= outcome_moment(page)
  live headline = if @is_over {
    if page.is_saved() { "Saved by the background!" } else { "Into the net!" }
  } else {
    @captions.get(@links_shown - 1) else lines(page.setup.scene).stumble
  }

  (scene, earlier) = (page.setup.scene, page.accident.earlier)

  <EarlierPanel
    scene={scene}
    shot={earlier_shot(page.setup, earlier, 0)}
    label={ring_description(earlier)}
  ></EarlierPanel>
  <figure id={film_id} class="panel film" class.saved={@is_over and page.is_saved()}>
    <figcaption class="caption" aria-live="polite">{@headline}</figcaption>
    <WidePicture shot={frame(page, time)} label={leftovers_description(page)}/>
  </figure>
  <ol class="strip" style.--across="{panels_across(@captions.size + 2)}">
    <SmallPanel shot={stumble_still(page)} caption={lines(scene).stumble} is_shown={true}/>
    for i, caption in @captions key i {
      <SmallPanel
        shot={link_still(page, i)}
        caption={caption}
        number={i + 1}
        is_shown={i < @links_shown}
      />
    }
    <SmallPanel shot={outcome_still(page)} caption={outcome(page)} is_shown={@is_over}/>
  </ol>
}

// The rows are kept as even as they can be.
fn panels_across(count: Int) -> Int {
  if count <= 5 { max(count, 3) } else { count.ceil_div(2) }
}

view SmallPanel(shot: Shot, caption: Str, is_shown: Bool, number: Int? = none) {
  <li class="panel" class.waiting={not is_shown}>
    <Picture shot={shot} width={520} height={390} label=""/>
    <p data-link={number.map(it => "{it}")}>{caption}</p>
  </li>
}
