// The panels of a page that has been drawn: the earlier one, the accident, and each link close up.
import ../art/shots { Shot, earlier_shot }
import ../film/frames { frame }
import ../film/stills { link_moment, link_still, outcome_moment, outcome_still, stumble_still }
import ../rules/comic { Page }
import ../script { lines }
import ../words { leftovers_description, link_captions, outcome, ring_description }
import ./panels { EarlierPanel, WidePicture }
import ./picture { Picture }

// Shows the page as far as the film has got by `time`.
pub view DrawnPanels(page: Page, time: F64, film_id: HtmlName? = none) {
  live captions = link_captions(page)
  live links_shown = List.filled_by(@captions.size, link_moment).count(moment => moment <= time)
  live is_over = time >= outcome_moment(page)
  live headline = if @is_over {
    if page.is_saved() { "Saved by the background!" } else { "Into the net!" }
  } else {
    @captions.get(@links_shown - 1) else lines(page.setup.scene).stumble
  }

  (scene, earlier) = (page.setup.scene, page.accident.earlier)

  <EarlierPanel
    scene={scene}
    shot={earlier_shot(page.setup, earlier, 0)}
    label={ring_description(earlier)}
  ></EarlierPanel>
  <figure id={film_id} class="panel film" class.saved={@is_over and page.is_saved()}>
    <figcaption class="caption" aria-live="polite">{@headline}</figcaption>
    <WidePicture shot={frame(page, time)} label={leftovers_description(page)}/>
  </figure>
  <ol class="strip" style.--across="{panels_across(@captions.size + 2)}">
    <SmallPanel shot={stumble_still(page)} caption={lines(scene).stumble} is_shown={true}/>
    for i, caption in @captions key i {
      <SmallPanel
        shot={link_still(page, i)}
        caption={caption}
        number={i + 1}
        is_shown={i < @links_shown}
      />
    }
    <SmallPanel shot={outcome_still(page)} caption={outcome(page)} is_shown={@is_over}/>
  </ol>
}

// The rows are kept as even as they can be.
fn panels_across(count: Int) -> Int {
  if count <= 5 { max(count, 3) } else { count.ceil_div(2) }
}

view SmallPanel(shot: Shot, caption: Str, is_shown: Bool, number: Int? = none) {
  <li class="panel" class.waiting={not is_shown}>
    <Picture subject={:shot(shot)} width={520} height={390}/>
    <p data-link={number.map(it => "{it}")}>{caption}</p>
  </li>
}
