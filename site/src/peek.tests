// Peek shows what a draft would do, before he stumbles.
import test_tabs
import ./helpers { new_comic, play, start_night, status }

with test_tabs

test "Peek stays on for the next page and the next comic, but not after a reload" {
  invitation = "Add a prop, and you’ll see what it would do."
  tab = new_comic("Monday", [])
  tab.click("Peek")
  play(tab, "Goat", 1)
  tab.click("Turn the page")
  expect tab.attribute("Peek", "aria-pressed") == "true" and status(tab) == [invitation]
  start_night(tab, "Friday")
  expect tab.attribute("Peek", "aria-pressed") == "true" and status(tab) == [invitation]
  tab.reload()
  expect tab.attribute("Peek", "aria-pressed") == "false"
}
