import test_tabs { css, open_tab }
import ../helpers { ring_shown, start_film, start_night, status }

with test_tabs

test "How to play says that she can go back, and a phone shows all of it at once" {
  tab = open_tab("/")
  tab.resize(each(320, 360), 640)
  tab.click("How to play")
  expect tab.is_visible("Stuck? Ask for a Hint, or open an earlier page and try another detail.")
  (sheet, title) = (tab.bounding_box(css("dialog[open]")), tab.bounding_box(css("dialog[open] h2")))
  button = tab.bounding_box("Got it")
  expect sheet.y < title.y and button.y + button.height < sheet.y + sheet.height
}

test "a new comic stops the film and drops the old one, unless it's kept" {
  tab = open_tab("/")
  start_film(tab, "Mouse", 2)
  tab.click("New comic")
  tab.click("Keep this comic")
  expect tab.is_visible("Skip to the end")
  start_night(tab, "Friday")
  expect ring_shown(tab) == "In the ring: goat on spot 3, beach ball on spot 8."
  expect status(tab) == ["Save him with one harmless detail. Pick a prop!"]
}

test "muting lasts through a reload" {
  tab = open_tab("/")
  expect tab.attribute("Mute", "aria-pressed") == "false"
  tab.click("Mute")
  tab.reload()
  expect tab.attribute("Mute", "aria-pressed") == "true"
}
