// The box beside a drawn page. It has Skip while the film plays, and otherwise the ways to go on.
import browser
import ../projector
import ../rules/comic { Page }
import ../studio { Change }
import ../words { closing_line, later_changes }

pub view WhatNext(page: Page, index: Int) {
  var may_take_focus = true
  live change = if studio.last_change?.index == index { studio.last_change } else { none }

  // "Turn the page" takes the focus as a page opens, but after a film only if no control has it.
  task leave_focus_to_reader {
    loop {
      await until projector.time is not none
      @may_take_focus = false
      await until projector.time is none

      // If Skip had the focus, it loses it in this draw.
      await next_draw()
      @may_take_focus = not is_control_focused()
    }
  }

  // film_fit.stet measures this box, and its sheet places it.
  <section class="box closing" aria-label="What next">
    if projector.time is none {
      <p>{closing_line(page)}</p>
      if @change is some(change) { <LaterChanges change={change}/> }
      <button class="primary" autofocus={@may_take_focus} on.click={studio.turn_to(index + 1)}>
        "Turn the page"
      </button>
      <button on.click={studio.watch()}>"Watch again"</button>
      <button on.click={studio.change_page(index)}>"Try another detail"</button>
      if @change is not none {
        <button class="undo" on.click={studio.undo_change()}>"Undo this change"</button>
      }
    } else {
      // The film may end just as this is pressed, so nothing that changes a page takes its place.
      <button autofocus on.click={projector.stop()}>"Skip to the end"</button>
      <p>"The crowd holds its breath…"</p>
    }
  </section>
}

// A control is anything that Tab can reach.
fn is_control_focused() -> Bool {
  document.active_element?.as<HTMLElement>() is some(focused) and focused.tab_index >= 0
}

view LaterChanges(change: Change) {
  sentences = later_changes(change.before, studio.comic, change.index)

  if not sentences.is_empty() {
    <ul aria-label="What changed on later pages">
      for sentence in sentences { <li>{sentence}</li> }
    </ul>
  }
}
