// These read back what Hint says of the pages after the open one.
import test_tabs { BrowserTab }
import ./app { status }
import ./changing { change_page }
import ./unicycle { new_comic }

with test_tabs

fn hinted(tab: BrowserTab) -> List<Text> {
  tab.click("Hint")
  status(tab)
}

test "on the last page, Hint doesn't tell her to plan for a later one" {
  set_time_limit(120s)
  tab = new_comic("Wednesday", [
    ("Mouse", 8), ("Balloon", 3), ("Parrot", 7), ("Beach ball", 5), ("Unicycle", 10),
  ])
  tab.click("Turn the page")
  expect hinted(tab) == ["Nothing can save him this time."]
}

test "nor does it when the last page is being changed" {
  set_time_limit(120s)
  tab = new_comic("Monday", [
    ("Mouse", 2), ("Beach ball", 7), ("Elephant", 1), ("Goat", 9), ("Parrot", 10), ("Unicycle", 7),
  ])
  change_page(tab, 6)
  expect hinted(tab) == ["Nothing can save him this time."]
}

test "with pages to come, Hint still tells her to plant something" {
  tab = new_comic("Tuesday", [("Barrel", 8), ("Beach ball", 9)])
  tab.click("Turn the page")
  expect hinted(tab) == ["Nothing can save him this time. Plant something for later!"]
}
