// These press Hint, and read back what it says: a prop and a spot, then its warnings, its ways
// out, and giving up.
import test_tabs { BrowserTab, css, open_tab }
import ./helpers {
  change_page, headline, new_comic, news, open_comic, open_page, play, ring_shown, save_of, status,
  store_comic,
}

with test_tabs

fn hinted(tab: BrowserTab) -> List<Text> {
  tab.click("Hint")
  status(tab)
}

test "a hint gives away a prop, and then its spot, and they do save him" {
  tab = open_tab("/")
  tab.click("Mop")
  expect hinted(tab) == ["Psst… try the goat. But where?"] and tab.is_disabled("Let him stumble!")
  expect hinted(tab) == ["Psst… the goat would work on spot 1."]
  tab.click("Let him stumble!")
  tab.click("Skip to the end")
  expect headline(tab) == ["Saved by the background!"]
}

test "Hint moves a prop that would work elsewhere, and swaps one that wouldn't" {
  tab = open_tab("/")
  tab.click("Elephant")
  tab.click("Spot 10")
  expect hinted(tab) == ["Psst… the elephant would work on spot 3."]
  expect ring_shown(tab) == "In the ring: elephant on spot 3, cat on spot 4, drum on spot 6."
  tab.click("Mop")
  tab.click("Spot 1")
  expect hinted(tab) == ["Psst… try the goat. But where?"]
  expect ring_shown(tab) == "In the ring: cat on spot 4, drum on spot 6."
}

test "Hint leaves a detail that will save him, and says what that leaves for the next page" {
  (code, card, spot, message) = each(
    ("monday", "Elephant", 7, "Psst… the elephant on spot 7 will save him!"),
    (
      "friday.mop6",
      "Elephant",
      4,
      "Psst… the elephant on spot 4 will save him! But nothing could save him on the next page.",
    ),
    (
      "monday.goat1.ball7.elephant3.balloon1.mouse5",
      "Parrot",
      10,
      "Psst… the parrot on spot 10 will save him!",
    ),
  )

  tab = open_comic(code)
  tab.click(card)
  tab.click("Spot {spot}")
  ring = ring_shown(tab)
  for _ in 0..2 { expect hinted(tab) == [message] and ring_shown(tab) == ring }
}

test "a hint's words go once the reader changes anything" {
  tab = open_tab("/")
  tab.click("Hint")
  tab.click("Mop")
  expect status(tab) == ["Now pick a spot for the mop."]
  tab.click("Hint")
  tab.click("Hint")
  tab.click("Peek")
  expect status(tab) == ["The cat bounces him back onto the wire!"]
}

test "Hint finds the unicycle a spot, and on one behind the elephant its push is stopped" {
  set_time_limit(120s)
  tab = new_comic("Thursday", [])
  tab.click("Unicycle")
  expect hinted(tab) == ["Psst… the unicycle would work on spot 4."]
  tab.click("Let him stumble!")
  tab.click("Skip to the end")
  expect headline(tab) == ["Saved by the background!"]
  tab.click("Try another detail")
  play(tab, "Unicycle", 2)
  expect headline(tab) == ["Into the net!"]
}

// Returns what Hint says of this detail, having checked that it leaves the detail alone.
fn hinted_with(tab: BrowserTab, card: Str, spot: Int) -> List<Text> {
  tab.click(card)
  tab.click("Spot {spot}")
  ring = ring_shown(tab)
  words = hinted(tab)
  expect ring_shown(tab) == ring
  words
}

test "Hint warns of a change that would cost a later rescue, and it does" {
  set_time_limit(120s)
  tab = new_comic("Monday", [("Barrel", 8), ("Jack-in-the-box", 2)])
  tab.click("Turn the page")
  tab.click("Hint")
  tab.click("Go back to page 1")
  expect hinted_with(tab, "Elephant", 9)
    == ["Psst… the elephant on spot 9 will save him! But page 2 would then land him in the net."]
  tab.click("Let him stumble!")
  tab.click("Skip to the end")
  expect news(tab) == ["Page 2 now lands him in the net."]
}

test "back on an earlier page, Hint warns of every spot but the way out" {
  set_time_limit(120s)
  tab = new_comic("Monday", [("Elephant", 8), ("Balloon", 7)])
  tab.click("Turn the page")
  tab.click("Hint")
  tab.click("Go back to page 1")
  expect hinted_with(tab, "Elephant", 3)
    == ["Psst… the elephant on spot 3 will save him! But page 2 would then land him in the net."]
  expect hinted_with(tab, "Elephant", 9)
    == ["Psst… the elephant on spot 9 will save him! But nothing could save him on page 3."]
  expect hinted_with(tab, "Elephant", 5) == ["Psst… the elephant on spot 5 will save him!"]
}

test "Hint looks as far as the last page, and gives only the first warning that's true" {
  set_time_limit(120s)
  tab = new_comic("Monday", [
    ("Goat", 1), ("Beach ball", 7), ("Elephant", 3), ("Balloon", 1), ("Mouse", 5), ("Mop", 1),
  ])
  change_page(tab, 1)
  expect hinted_with(tab, "Mouse", 2)
    == ["Psst… the mouse on spot 2 will save him! But page 6 would then land him in the net."]
  tab.click("Keep it as it was")
  change_page(tab, 2)
  expect hinted_with(tab, "Elephant", 8)
    == ["Psst… the elephant on spot 8 will save him! But nothing could save him on the next page."]
}

test "a spot that Hint picks itself gets its warning on the next press" {
  set_time_limit(120s)
  tab = new_comic("Monday", [
    ("Goat", 1), ("Beach ball", 7), ("Elephant", 3), ("Balloon", 1), ("Mouse", 5), ("Mop", 1),
  ])
  change_page(tab, 1)
  tab.click("Mouse")
  tab.click("Spot 10")
  expect hinted(tab) == ["Psst… the mouse would work on spot 2."]
  expect hinted(tab)
    == ["Psst… the mouse on spot 2 will save him! But page 6 would then land him in the net."]
}

test "Hint names an earlier page, and going back there gets him out of a dead end" {
  tab = open_comic("friday.mop6.elephant4")
  expect not tab.is_visible("Go back to page 2")
  expect hinted(tab) == ["Nothing can save him here. Psst… try the mouse on page 2."]
  tab.click("Go back to page 2")
  expect status(tab) == ["Now pick a spot for the mouse."]
    and not tab.is_visible("Go back to page 2")
  expect hinted(tab) == ["Psst… the mouse would work on spot 3."]
  expect save_of(tab) == "friday.mop6.elephant4"
  tab.click("Let him stumble!")
  tab.click("Skip to the end")
  expect save_of(tab) == "friday.mop6.mouse3"
  expect news(tab).is_empty() and tab.is_visible("Undo this change")
  tab.click("Turn the page")
  play(tab, "Cat", 2)
  expect headline(tab) == ["Saved by the background!"]
}

test "Hint can send her back two pages, and picks the spot that's a way out" {
  tab = open_comic("monday.elephant8.balloon7")
  expect hinted(tab) == ["Nothing can save him here. Psst… try the elephant on page 1."]
  tab.click("Go back to page 1")
  expect status(tab) == ["Now pick a spot for the elephant."]
  expect hinted(tab) == ["Psst… the elephant would work on spot 5."]
  tab.click("Let him stumble!")
  expect save_of(tab) == "monday.elephant5.balloon8"
}

test "when the leftovers can't save him, Hint names a way out" {
  tab = open_comic("friday.mop6.parrot4")
  expect hinted(tab) == ["Nothing can save him here. Psst… try the mouse on page 2."]
}

test "the way back goes with Hint's words, as when another tab changes the comic" {
  tab = open_comic("friday.mop6.elephant4")
  tab.click("Hint")
  tab.click("Parrot")
  expect not tab.is_visible("Go back to page 2")
  tab.click("Hint")
  expect tab.is_visible("Go back to page 2")
  store_comic(tab, "friday.mop6.mouse3")
  expect not tab.is_visible("Go back to page 2")
}

test "Hint's words and its way back outlast reading a page, but not trying another detail on it" {
  set_time_limit(120s)
  way_back = "Nothing can save him here. Psst… try the elephant on page 1."
  tab = new_comic("Monday", [("Elephant", 8), ("Balloon", 7)])
  tab.click("Turn the page")
  expect hinted(tab) == [way_back]
  open_page(tab, 2)
  tab.click("Turn the page")
  expect status(tab) == [way_back] and tab.is_visible("Go back to page 1")

  change_page(tab, 2)
  tab.click("Keep it as it was")
  tab.click("Turn the page")
  expect status(tab) == ["Save him with one harmless detail. Pick a prop!"]
  expect not tab.is_visible("Go back to page 1")
}

test "with no way out, Hint offers no page to go back to" {
  tab = open_comic("tuesday.barrel8.jack5")
  expect hinted(tab) == ["Nothing can save him this time. Plant something for later!"]
  expect tab.texts(css(".controls button")) == ["Hint", "Peek", "Let him stumble!"]
}

test "with pages to come, Hint still tells her to plant something" {
  tab = new_comic("Tuesday", [("Barrel", 8), ("Beach ball", 9)])
  tab.click("Turn the page")
  expect hinted(tab) == ["Nothing can save him this time. Plant something for later!"]
}

test "on the last page, Hint doesn't tell her to plan for a later one" {
  set_time_limit(120s)
  tab = new_comic("Wednesday", [
    ("Mouse", 8), ("Balloon", 3), ("Parrot", 7), ("Beach ball", 5), ("Unicycle", 10),
  ])
  tab.click("Turn the page")
  expect hinted(tab) == ["Nothing can save him this time."]
}

test "nor does it when the last page is being changed" {
  set_time_limit(120s)
  tab = new_comic("Monday", [
    ("Mouse", 2), ("Beach ball", 7), ("Elephant", 1), ("Goat", 9), ("Parrot", 10), ("Unicycle", 7),
  ])
  change_page(tab, 6)
  expect hinted(tab) == ["Nothing can save him this time."]
}
