// These go back to a drawn page, and change it.
import test_tabs { BrowserTab, becomes_true, css, open_tab }
import ./app { headline, play, ring_shown, start_film, status, tickets }
import ./rules/changes { star_code }

with test_tabs

pub fn open_comic(code: Str) -> BrowserTab {
  tab = open_tab("/")
  tab.store(:local, "comic", "\"{code}\"")
  tab
}

pub fn open_page(tab: BrowserTab, number: Int) {
  tab.click(css("nav li:nth-child({number}) button"))
}

pub fn change_page(tab: BrowserTab, number: Int) {
  open_page(tab, number)
  tab.click("Try another detail")
}

fn save_of(tab: BrowserTab) -> Text? { tab.stored(:local, "comic").map(it => it.replace("\"", "")) }

fn results(tab: BrowserTab) -> List<Text> { tab.texts(css(".ticket:not(.coming) small")) }

const star_results: List<Text> = List.filled_by(6, i => "Saved by {i + 2}")

test "each page of a finished comic opens with its detail in place, and can be kept as it was" {
  set_time_limit(120s)
  tab = open_comic(star_code)
  for i, placed in [
    "goat is on spot 1", "beach ball is on spot 7", "elephant is on spot 3", "balloon is on spot 1",
    "mouse is on spot 5", "mop is on spot 1",
  ] {
    open_page(tab, i + 1)
    ring = ring_shown(tab)
    tab.click("Try another detail")
    expect status(tab) == ["The {placed}."] and ring_shown(tab) == ring
    expect tab.texts(css(".ticket[aria-current=true] strong")) == ["Page {i + 1}"]
    expect tab.count(css(".prop-card.in-ring")) == i + 2
    tab.click("Parrot")
    tab.click("Keep it as it was")
    expect ring_shown(tab) == ring and tab.is_focused("Turn the page")
    expect save_of(tab) == star_code and results(tab) == star_results
  }
}

test "her own whole comic offers another detail on each page, and a friend's on none" {
  tab = open_comic(star_code)
  tab.click("Read your whole comic")
  expect tab.count("Try another detail") == 6
  tab.click(css(".book article:nth-of-type(2) button"))
  expect status(tab) == ["The beach ball is on spot 7."]
  tab.visit("/?comic={star_code}")
  expect tab.count(css(".book h3")) == 6 and tab.count("Try another detail") == 0
}

test "a change's draft is dropped by another page, and the undrawn page's own draft waits" {
  tab = open_comic("monday.goat1.ball7")
  tab.click("Parrot")
  change_page(tab, 1)
  tab.click("Beach ball")
  expect tab.count(css(".ticket[aria-current=true]")) == 1

  // Its own ticket isn't another page.
  open_page(tab, 1)
  expect status(tab) == ["The beach ball is on spot 1."]
  open_page(tab, 2)
  change_page(tab, 1)
  expect status(tab) == ["The goat is on spot 1."]
  open_page(tab, 3)
  expect status(tab) == ["Now pick a spot for the parrot."] and save_of(tab) == "monday.goat1.ball7"
  expect not tab.is_visible("Keep it as it was")

  change_page(tab, 1)
  play(tab, "Parrot", 2)
  open_page(tab, 3)
  expect status(tab) == ["Save him with one harmless detail. Pick a prop!"]
}

test "a change's draft is dropped when another tab adds a page" {
  (first, second) = (open_comic("friday.mop6"), open_tab("/"))
  first.click("Elephant")
  change_page(first, 1)
  first.click("Mouse")
  play(second, "Elephant", 4)
  expect first.name_of(css(".ticket[aria-current=true]")).starts_with("Page 3, ")
  expect status(first) == ["Save him with one harmless detail. Pick a prop!"]
  expect not first.is_visible("Keep it as it was") and save_of(first) == "friday.mop6.elephant4"
}

test "a change is saved as he stumbles, and the row gives no result away until the film ends" {
  tab = open_comic(star_code)
  tab.set_frame_rate(4)
  change_page(tab, 1)
  start_film(tab, "Elephant", 7)
  expect save_of(tab) == "monday.elephant7.ball8.goat3.balloon1.mouse5.mop2"
  expect headline(tab) == ["The dust up here tickles his nose."]
  expect tickets(tab)[4].starts_with("Page 5, A Grand Piano: a fright")
  always(
    () => results(tab).is_empty() or tab.is_visible("Turn the page"),
    () => {
      expect becomes_true(10s, () => tab.is_visible("Turn the page"))
    },
  )

  expect results(tab)
    == ["Saved by 3", "Saved by 4", "Saved by 4", "In the net", "In the net", "In the net"]
}

test "another tab's new comic stops a changed page's film" {
  tab = open_comic(star_code)
  change_page(tab, 3)
  start_film(tab, "Parrot", 10)
  tab.store(:local, "comic", `"friday"`)
  expect ring_shown(tab) == "In the ring: goat on spot 3, beach ball on spot 8."
  expect tickets(tab)[0].starts_with("Page 1, The Wrong Ladder: a fright")
}
