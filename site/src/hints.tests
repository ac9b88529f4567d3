// These read back what Hint says of the pages after the open one.
import test_tabs { BrowserTab }
import ./helpers { change_page, new_comic, news, open_page, ring_shown, status }

with test_tabs

fn hinted(tab: BrowserTab) -> List<Text> {
  tab.click("Hint")
  status(tab)
}

test "on the last page, Hint doesn't tell her to plan for a later one" {
  set_time_limit(120s)
  tab = new_comic("Wednesday", [
    ("Mouse", 8), ("Balloon", 3), ("Parrot", 7), ("Beach ball", 5), ("Unicycle", 10),
  ])
  tab.click("Turn the page")
  expect hinted(tab) == ["Nothing can save him this time."]
}

test "nor does it when the last page is being changed" {
  set_time_limit(120s)
  tab = new_comic("Monday", [
    ("Mouse", 2), ("Beach ball", 7), ("Elephant", 1), ("Goat", 9), ("Parrot", 10), ("Unicycle", 7),
  ])
  change_page(tab, 6)
  expect hinted(tab) == ["Nothing can save him this time."]
}

test "with pages to come, Hint still tells her to plant something" {
  tab = new_comic("Tuesday", [("Barrel", 8), ("Beach ball", 9)])
  tab.click("Turn the page")
  expect hinted(tab) == ["Nothing can save him this time. Plant something for later!"]
}

// Returns what Hint says of this detail, having checked that it leaves the detail alone.
fn hinted_with(tab: BrowserTab, card: Str, spot: Int) -> List<Text> {
  tab.click(card)
  tab.click("Spot {spot}")
  ring = ring_shown(tab)
  words = hinted(tab)
  expect ring_shown(tab) == ring
  words
}

test "Hint warns of a change that would cost a later rescue, and it does" {
  set_time_limit(120s)
  tab = new_comic("Monday", [("Barrel", 8), ("Jack-in-the-box", 2)])
  tab.click("Turn the page")
  tab.click("Hint")
  tab.click("Go back to page 1")
  expect hinted_with(tab, "Elephant", 9)
    == ["Psst… the elephant on spot 9 will save him! But page 2 would then land him in the net."]
  tab.click("Let him stumble!")
  tab.click("Skip to the end")
  expect news(tab) == ["Page 2 now lands him in the net."]
}

test "back on an earlier page, Hint warns of every spot but the way out" {
  set_time_limit(120s)
  tab = new_comic("Monday", [("Elephant", 8), ("Balloon", 7)])
  tab.click("Turn the page")
  tab.click("Hint")
  tab.click("Go back to page 1")
  expect hinted_with(tab, "Elephant", 3)
    == ["Psst… the elephant on spot 3 will save him! But page 2 would then land him in the net."]
  expect hinted_with(tab, "Elephant", 9)
    == ["Psst… the elephant on spot 9 will save him! But nothing could save him on page 3."]
  expect hinted_with(tab, "Elephant", 5) == ["Psst… the elephant on spot 5 will save him!"]
}

test "Hint looks as far as the last page, and gives only the first warning that's true" {
  set_time_limit(120s)
  tab = new_comic("Monday", [
    ("Goat", 1), ("Beach ball", 7), ("Elephant", 3), ("Balloon", 1), ("Mouse", 5), ("Mop", 1),
  ])
  change_page(tab, 1)
  expect hinted_with(tab, "Mouse", 2)
    == ["Psst… the mouse on spot 2 will save him! But page 6 would then land him in the net."]
  tab.click("Keep it as it was")
  change_page(tab, 2)
  expect hinted_with(tab, "Elephant", 8)
    == ["Psst… the elephant on spot 8 will save him! But nothing could save him on the next page."]
}

test "a spot that Hint picks itself gets its warning on the next press" {
  set_time_limit(120s)
  tab = new_comic("Monday", [
    ("Goat", 1), ("Beach ball", 7), ("Elephant", 3), ("Balloon", 1), ("Mouse", 5), ("Mop", 1),
  ])
  change_page(tab, 1)
  tab.click("Mouse")
  tab.click("Spot 10")
  expect hinted(tab) == ["Psst… the mouse would work on spot 2."]
  expect hinted(tab)
    == ["Psst… the mouse on spot 2 will save him! But page 6 would then land him in the net."]
}

test "Hint's words and its way back outlast reading a page, but not trying another detail on it" {
  set_time_limit(120s)
  way_back = "Nothing can save him here. Psst… try the elephant on page 1."
  tab = new_comic("Monday", [("Elephant", 8), ("Balloon", 7)])
  tab.click("Turn the page")
  expect hinted(tab) == [way_back]
  open_page(tab, 2)
  tab.click("Turn the page")
  expect status(tab) == [way_back] and tab.is_visible("Go back to page 1")

  change_page(tab, 2)
  tab.click("Keep it as it was")
  tab.click("Turn the page")
  expect status(tab) == ["Save him with one harmless detail. Pick a prop!"]
  expect not tab.is_visible("Go back to page 1")
}
