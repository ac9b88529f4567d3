// These check who has the focus when a film ends, or a page opens.
import test_tabs { BrowserTab, becomes_true, css, open_tab, role, wait }
import ../helpers { open_comic, open_page, start_film }

with test_tabs

fn play_out(tab: BrowserTab) {
  expect becomes_true(10s, () => tab.is_visible("Turn the page"))
}

test "after a film, Enter goes to Mute if the focus was moved there, and else turns the page" {
  is_moved = each(true, false)
  tab = open_tab("/")
  tab.set_frame_rate(4)
  start_film(tab, "Mouse", 2)
  if is_moved { tab.focus("Mute") }
  play_out(tab)
  expect tab.is_focused("Mute") == is_moved
  tab.press("enter")
  expect tab.attribute("Mute", "aria-pressed") == "{is_moved}"
  expect tab.is_visible("Saved by the background!") == is_moved
  expect tab.is_visible("He is far too polite to put the teacups down.") == not is_moved
}

// The press on Skip leaves the focus where it is, as a screen reader's can.
fn end_film(tab: BrowserTab, is_skipped: Bool) {
  if is_skipped { tab.fire_event("Skip to the end", "click") } else { play_out(tab) }
}

// A fall changes the next page's ticket as well as this one's.
test "however a film ends, every other control keeps the focus" {
  set_time_limit(120s)
  ((card, spot), is_skipped) = (each(("Mouse", 2), ("Mop", 10)), each(false, true))
  controls = List.filled_by(6, i => css("nav li:nth-child({i + 1}) button"))
    + ["Mute", "How to play", "New comic", card, "Cat", "Drum"]
  tab = open_tab("/")
  tab.set_frame_rate(4)
  start_film(tab, card, spot)
  expect tab.count(css("button:not(.closing *)")) == controls.size
  for control in controls {
    tab.focus(control)
    end_film(tab, is_skipped)
    expect (control, tab.is_focused(control)) == (control, true)
    tab.click("Watch again")
  }
}

test "however a film ends, Turn the page gets the focus from Skip or from no control" {
  set_time_limit(120s)
  is_skipped = each(false, true)
  tab = open_tab("/")
  tab.set_frame_rate(4)
  start_film(tab, "Mop", 10)
  for last_click in [css(".film canvas"), css("h1"), "Skip to the end"] {
    tab.focus("Mute")
    if last_click == "Skip to the end" { tab.focus(last_click) } else { tab.click(last_click) }
    end_film(tab, is_skipped)
    expect (last_click, tab.is_focused("Turn the page")) == (last_click, true)
    tab.click("Watch again")
  }
}

test "a dialog that's open as a film ends keeps the focus, and hands it back to its button" {
  tab = open_tab("/")
  tab.set_frame_rate(4)
  start_film(tab, "Mop", 10)
  tab.click("New comic")
  wait(10s)
  expect tab.is_focused("Keep this comic")
  tab.press("enter")
  expect tab.is_visible("Turn the page") and tab.is_focused("New comic")
}

test "a ticket that keeps the focus through a fall doesn't go on showing its old tooltip" {
  tab = open_tab("/")
  tab.set_frame_rate(4)
  start_film(tab, "Mop", 10)
  tab.focus(css("nav li:nth-child(1) button"))
  tab.press("tab")
  wait(1s)
  expect tab.texts(role(:tooltip))
    == ["Tea for Nine: a fright from spot 4, a fall at spot 8, and 3 props"]
  play_out(tab)
  expect tab.texts(role(:tooltip)).is_empty()
  tab.press("tab")
  wait(1s)
  expect tab.texts(role(:tooltip))
    == ["A Piece of Cake: a push from spot 8, a fall at spot 3, and 3 props"]
}

test "a page that's opened without its film gives Turn the page the focus" {
  tab = open_comic("monday.mouse2.mop1")
  for number in [1, 2] {
    open_page(tab, number)
    expect tab.is_focused("Turn the page")
  }
}
