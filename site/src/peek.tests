// Peek shows what a draft would do, before he stumbles.
import test_tabs { css, open_tab }
import ./helpers {
  change_page, new_comic, open_comic, play, results, ring_shown, save_of, star_code, star_results,
  start_night, status, tickets,
}

with test_tabs

test "a peek follows the draft, and draws no page" {
  tab = open_tab("/")
  tab.click("Peek")
  tab.click("Mouse")
  tab.click("Spot 2")
  expect status(tab) == ["The cat bounces him back onto the wire!"]
  tab.click("Mop")
  expect status(tab) == ["That’s only 1 prop, and this stumble takes 2."]
  tab.click("Peek")
  expect status(tab) == ["The mop is on spot 2."]
}

test "Peek shows the leftovers, and the next page begins with just those" {
  tab = open_comic("friday")
  tab.click("Peek")
  tab.click("Unicycle")
  expect tab.count(css(".leftovers")) == 0
  tab.click("Spot 6")
  ring = "In the ring: goat on spot 5, beach ball on spot 6, unicycle on spot 7."
  expect tab.name_of(css(".leftovers canvas")) == "Afterward. {ring}"
  tab.click("Peek")
  expect tab.count(css(".leftovers")) == 0
  tab.click("Let him stumble!")
  tab.click("Skip to the end")
  tab.click("Turn the page")
  expect ring_shown(tab) == ring
}

test "Peek shows the leftovers of the last page, and of one that's being changed" {
  tab = open_comic("monday.goat1.ball7.elephant3.balloon1.mouse5")
  tab.click("Peek")
  tab.click("Parrot")
  tab.click("Spot 10")
  expect tab.name_of(css(".leftovers canvas"))
    .ends_with("drum on spot 6, cat on spot 8, beach ball on spot 9, parrot on spot 10.")

  change_page(tab, 1)
  tab.click("Mouse")
  tab.click("Spot 2")
  expect tab.name_of(css(".leftovers canvas"))
    == "Afterward. In the ring: mouse on spot 3, cat on spot 5, drum on spot 6."
}

test "Peek previews a change in the row, saves nothing, and foretells what then happens" {
  set_time_limit(120s)
  step = each("Keep it as it was", "a reload", "Let him stumble!")
  tab = open_comic(star_code)
  change_page(tab, 1)
  tab.click("Elephant")
  tab.click("Spot 7")
  expect results(tab) == star_results and tab.count(css(".stamp")) == 0
  tab.click("Peek")
  foretold: List<Text> = [
    "Page 1, The Wrong Ladder: Saved by 3",
    "Page 2, Tea for Nine: Saved by 4",
    "Page 3, A Piece of Cake: Saved by 4",
    "Page 4, The Best Seat in the House: In the net",
    "Page 5, All at Sea: In the net",
    "Page 6, A Whale of a Time: In the net",
  ]

  expect tickets(tab) == foretold.map(it => "Preview: {it}")
  expect results(tab)
    == ["Saved by 3", "Saved by 4", "Saved by 4", "In the net", "In the net", "In the net"]
  expect tab.texts(css(".stamp")) == List.filled(6, "Preview") and save_of(tab) == star_code

  if step == "a reload" { tab.reload() } else { tab.click(step) }
  expect tab.count(css(".stamp")) == 0
  if step == "Let him stumble!" {
    expect results(tab).is_empty()
    tab.click("Skip to the end")
    expect tickets(tab) == foretold
    expect save_of(tab) == "monday.elephant7.ball8.goat3.balloon1.mouse5.mop2"
  } else {
    expect results(tab) == star_results and save_of(tab) == star_code
  }
}

test "the row's forecast follows a preview, and a new page has none" {
  tab = open_comic("thursday.goat4.balloon5")
  tab.click("Peek")
  tab.click("Parrot")
  tab.click("Spot 10")
  expect tab.count(css(".stamp")) == 0 and results(tab).size == 2
  change_page(tab, 1)
  tab.click("Mop")
  tab.click("Spot 5")
  expect tickets(tab)[2]
    == "Preview: Page 3, Out of His Depth: a bounce from spot 7, a fall at spot 4, and 3 props"
}

test "Peek stays on for the next page and the next comic, but not after a reload" {
  invitation = "Add a prop, and you’ll see what it would do."
  tab = new_comic("Monday", [])
  tab.click("Peek")
  play(tab, "Goat", 1)
  tab.click("Turn the page")
  expect tab.attribute("Peek", "aria-pressed") == "true" and status(tab) == [invitation]
  start_night(tab, "Friday")
  expect tab.attribute("Peek", "aria-pressed") == "true" and status(tab) == [invitation]
  tab.reload()
  expect tab.attribute("Peek", "aria-pressed") == "false"
}
