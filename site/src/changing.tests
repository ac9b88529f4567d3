// These go back to a drawn page, and change it.
import test_tabs { BrowserTab, becomes_true, css, open_tab }
import ./helpers {
  change_page, headline, new_comic, news, open_comic, open_page, play, results, ring_shown, save_of,
  star_code, star_results, start_film, status, store_comic, tickets,
}

with test_tabs

test "trying another detail puts the ring back as it was" {
  tab = open_tab("/")
  play(tab, "Mouse", 2)
  tab.click("Try another detail")
  expect ring_shown(tab) == "In the ring: mouse on spot 2, cat on spot 4, drum on spot 6."
  tab.click("Parrot")
  expect ring_shown(tab) == "In the ring: parrot on spot 2, cat on spot 4, drum on spot 6."
}

test "trying another detail keeps the night and the earlier pages, and frees only its own chain" {
  tab = open_comic("wednesday.drum10.parrot1")
  play(tab, "Balloon", 5)
  tab.click("Try another detail")
  expect save_of(tab) == "wednesday.drum10.parrot1.balloon5"
  tab.click("Let him stumble!")
  tab.click("Skip to the end")
  expect tickets(tab)[2] == "Page 3, Out of His Depth: Saved by 3"

  tab.click("Turn the page")
  play(tab, "Goat", 9)
  tab.click("Try another detail")
  tab.click("Peek")
  expect status(tab) == ["This very chain has saved him before, and no accident works twice."]
}

test "each page of a finished comic opens with its detail in place, and can be kept as it was" {
  set_time_limit(120s)
  tab = open_comic(star_code)
  for i, placed in [
    "goat is on spot 1", "beach ball is on spot 7", "elephant is on spot 3", "balloon is on spot 1",
    "mouse is on spot 5", "mop is on spot 1",
  ] {
    open_page(tab, i + 1)
    ring = ring_shown(tab)
    tab.click("Try another detail")
    expect status(tab) == ["The {placed}."] and ring_shown(tab) == ring
    expect tab.texts(css(".ticket[aria-current=true] strong")) == ["Page {i + 1}"]
    expect tab.count(css(".prop-card.in-ring")) == i + 2
    tab.click("Parrot")
    tab.click("Keep it as it was")
    expect ring_shown(tab) == ring and tab.is_focused("Turn the page")
    expect save_of(tab) == star_code and results(tab) == star_results
  }
}

test "her own whole comic offers another detail on each page, and a friend's on none" {
  tab = open_comic(star_code)
  tab.click("Read your whole comic")
  expect tab.count("Try another detail") == 6
  tab.click(css(".book article:nth-of-type(2) button"))
  expect status(tab) == ["The beach ball is on spot 7."]
  tab.visit("/?comic={star_code}")
  expect tab.count(css(".book h3")) == 6 and tab.count("Try another detail") == 0
}

test "a change's draft is dropped by another page, and the undrawn page's own draft waits" {
  tab = open_comic("monday.goat1.ball7")
  tab.click("Parrot")
  change_page(tab, 1)
  tab.click("Beach ball")
  expect tab.count(css(".ticket[aria-current=true]")) == 1

  // Its own ticket isn't another page.
  open_page(tab, 1)
  expect status(tab) == ["The beach ball is on spot 1."]
  open_page(tab, 2)
  change_page(tab, 1)
  expect status(tab) == ["The goat is on spot 1."]
  open_page(tab, 3)
  expect status(tab) == ["Now pick a spot for the parrot."] and save_of(tab) == "monday.goat1.ball7"
  expect not tab.is_visible("Keep it as it was")

  change_page(tab, 1)
  play(tab, "Parrot", 2)
  open_page(tab, 3)
  expect status(tab) == ["Save him with one harmless detail. Pick a prop!"]
}

test "a spot with no prop waits on the undrawn page too, while a change is tried and given up" {
  tab = new_comic("Monday", [("Goat", 1)])
  tab.click("Turn the page")
  tab.click("Spot 9")
  change_page(tab, 1)
  for control in ["Mouse", "Spot 2", "Keep it as it was", "Turn the page"] { tab.click(control) }
  expect status(tab) == ["Now pick a prop for spot 9."]
}

test "the same detail again plays the film, but is no change, so the undrawn page keeps its draft" {
  tab = new_comic("Monday", [("Goat", 1)])
  for control in ["Turn the page", "Parrot", "Spot 10"] { tab.click(control) }
  change_page(tab, 1)
  tab.click("Let him stumble!")
  tab.click("Skip to the end")
  expect not tab.is_visible("Undo this change")
  tab.click("Turn the page")
  expect status(tab) == ["The parrot is on spot 10."]
}

test "a change's draft is dropped when another tab adds a page" {
  (first, second) = (open_comic("friday.mop6"), open_tab("/"))
  first.click("Elephant")
  change_page(first, 1)
  first.click("Mouse")
  play(second, "Elephant", 4)
  expect first.name_of(css(".ticket[aria-current=true]")).starts_with("Page 3, ")
  expect status(first) == ["Save him with one harmless detail. Pick a prop!"]
  expect not first.is_visible("Keep it as it was") and save_of(first) == "friday.mop6.elephant4"
}

test "a change is saved as he stumbles, and the row gives no result away until the film ends" {
  tab = open_comic(star_code)
  tab.set_frame_rate(4)
  change_page(tab, 1)
  start_film(tab, "Elephant", 7)
  expect save_of(tab) == "monday.elephant7.ball8.goat3.balloon1.mouse5.mop2"
  expect headline(tab) == ["The dust up here tickles his nose."]
  expect tickets(tab)[4].starts_with("Page 5, A Grand Piano: a fright")
  always(
    () => results(tab).is_empty() or tab.is_visible("Turn the page"),
    () => {
      expect becomes_true(10s, () => tab.is_visible("Turn the page"))
    },
  )

  expect results(tab)
    == ["Saved by 3", "Saved by 4", "Saved by 4", "In the net", "In the net", "In the net"]
}

test "another tab's new comic stops a changed page's film" {
  tab = open_comic(star_code)
  change_page(tab, 3)
  start_film(tab, "Parrot", 10)
  store_comic(tab, "friday")
  expect ring_shown(tab) == "In the ring: goat on spot 3, beach ball on spot 8."
  expect tickets(tab)[0].starts_with("Page 1, The Wrong Ladder: a fright")
}

fn ending_shown(tab: BrowserTab) -> List<Text> {
  open_page(tab, 6)
  tab.click("Turn the page")
  tab.texts(css(".finale h2"))
}

const mouse_news: List<Text> = [
  "Page 5 now has the goat on spot 5.",
  "Page 6 now lands him in the net.",
]

test "a changed page lists what followed once its film ends, and Undo brings the old comic back" {
  tab = open_comic(star_code)
  change_page(tab, 1)
  start_film(tab, "Mouse", 2)
  expect news(tab).is_empty() and not tab.is_visible("Undo this change")
  tab.click("Skip to the end")
  expect save_of(tab) == "monday.mouse2.ball7.elephant3.balloon1.goat5.mop1"
  expect news(tab) == mouse_news
  expect ending_shown(tab) == ["A Lucky Drop"]

  open_page(tab, 2)
  expect news(tab).is_empty() and not tab.is_visible("Undo this change")
  open_page(tab, 1)
  expect news(tab) == mouse_news
  tab.click("Undo this change")
  expect save_of(tab) == star_code and results(tab) == star_results
  expect news(tab).is_empty() and not tab.is_visible("Undo this change")
  expect ring_shown(tab) == "In the ring: goat on spot 1, cat on spot 4, drum on spot 6."
  expect tab.is_focused("Turn the page")
  expect ending_shown(tab) == ["A Star Is Born"]
}

test "a later page's detail is listed before its result, and the story takes its new branch" {
  tab = open_comic("thursday.goat4.balloon5")
  change_page(tab, 1)
  play(tab, "Mop", 5)
  expect save_of(tab) == "thursday.mop5.balloon4"
  expect news(tab) == ["Page 2 now has the balloon on spot 4.", "Page 2 now lands him in the net."]
  tab.click("Turn the page")
  expect tab.texts(css(".strip li:last-child p"))
    == ["This very chain has saved him before, and no accident works twice."]
  tab.click("Turn the page")
  expect tab.is_visible("The goldfish is called Gerald. Gerald does not like heights.")
  expect tab.is_visible("3 props or more")
}

test "a second change is listed against the first, and Undo takes back only the second" {
  tab = open_comic(star_code)
  change_page(tab, 1)
  play(tab, "Mouse", 2)
  tab.click("Try another detail")
  play(tab, "Goat", 1)
  expect news(tab) == ["Page 5 now has the mouse on spot 5.", "Page 6 now saves him."]
  tab.click("Undo this change")
  expect save_of(tab) == "monday.mouse2.ball7.elephant3.balloon1.goat5.mop1"
  expect not tab.is_visible("Undo this change")
}

test "the list and Undo last until the comic next changes, or a reload" {
  set_time_limit(120s)
  step =
    each("keeping", "the same detail", "a new page", "another change", "another tab", "a reload")
  tab = open_comic("thursday.goat4.balloon5")
  change_page(tab, 1)
  play(tab, "Mop", 5)
  match step {
    "keeping" | "the same detail" => {
      change_page(tab, 2)
      tab.click(if step == "keeping" { "Keep it as it was" } else { "Let him stumble!" })
    }
    "a new page" | "another change" => {
      if step == "a new page" { open_page(tab, 3) } else { change_page(tab, 2) }
      play(tab, "Parrot", 10)
    }
    "another tab" => play(open_tab("/"), "Parrot", 10)
    else => tab.reload()
  }

  open_page(tab, 1)
  is_kept = step is "keeping" | "the same detail"
  expect news(tab).size == if is_kept { 2 } else { 0 }
  expect tab.is_visible("Undo this change") == is_kept
}

test "Undo drops the undrawn page's draft, which may no longer fit" {
  tab = open_comic("monday.goat1")
  change_page(tab, 1)
  play(tab, "Mouse", 2)
  open_page(tab, 2)
  tab.click("Goat")
  open_page(tab, 1)
  tab.click("Undo this change")
  tab.click("Turn the page")
  expect status(tab) == ["Save him with one harmless detail. Pick a prop!"]
}
