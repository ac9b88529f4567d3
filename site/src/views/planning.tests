import test_tabs { css, open_tab }
import ../helpers { ring_shown, status, store_comic }

with test_tabs

test "a prop and a spot can be picked in either order, and only one detail is ever added" {
  tab = open_tab("/")
  expect ring_shown(tab) == "In the ring: cat on spot 4, drum on spot 6."
  tab.click("Spot 2")
  expect status(tab) == ["Now pick a prop for spot 2."] and tab.is_disabled("Let him stumble!")
  tab.click("Goat")
  expect ring_shown(tab) == "In the ring: goat on spot 2, cat on spot 4, drum on spot 6."
  tab.click("Mop")
  tab.click("Spot 9")
  expect ring_shown(tab) == "In the ring: cat on spot 4, drum on spot 6, mop on spot 9."
  expect tab.is_enabled("Let him stumble!")
}

test "a prop that's in the ring can be read about, but not moved or stood on" {
  tab = open_tab("/")
  tab.click("Cat, in the ring")
  expect status(tab) == ["Save him with one harmless detail. Pick a prop!"]
  expect tab.has_text(css(".properties"), "If the cat is")
  tab.click("Goat")
  tab.click("Spot 6, drum")
  expect status(tab) == ["Now pick a spot for the goat."] and tab.is_disabled("Let him stumble!")
  expect tab.has_text(css(".properties"), "If the drum is")
}

test "a card can be dragged to a free spot, but not onto another prop" {
  tab = open_tab("/")
  tab.resize(1366, 768)
  tab.drag("Goat", "Spot 4, cat")
  expect status(tab) == ["Now pick a spot for the goat."]
  tab.drag("Parrot", "Spot 1")
  expect ring_shown(tab) == "In the ring: parrot on spot 1, cat on spot 4, drum on spot 6."
}

test "each scene's forecast and ticket state its own stumble" {
  set_time_limit(120s)
  tab = open_tab("/")
  for (code, title, force, reach, from, need, falls_at) in [
    ("monday", "The Wrong Ladder", "fright", 2, 2, 2, 6),
    ("monday.goat1", "Tea for Nine", "fright", 3, 4, 3, 8),
    ("monday.goat1.ball7", "A Piece of Cake", "push", 3, 8, 4, 3),
    ("monday.goat1.ball7.elephant3", "The Best Seat in the House", "bounce", 3, 3, 5, 7),
    ("monday.goat1.ball7.elephant3.balloon1", "A Grand Piano", "fright", 3, 8, 6, 4),
    (
      "monday.goat1.ball7.elephant3.balloon1.mouse5",
      "Bringing the House Down",
      "bounce",
      3,
      5,
      7,
      9,
    ),
    ("friday.parrot5", "A Sitting Duck", "push", 3, 3, 2, 7),
    ("friday.parrot5.unicycle4", "Out of His Depth", "bounce", 3, 7, 2, 4),
    ("wednesday.ball8.jack1.cat2", "Bath Night", "bounce", 3, 4, 3, 8),
    ("thursday.barrel6.balloon4.drum8.mop10", "All at Sea", "push", 3, 7, 4, 3),
    ("friday.parrot5.unicycle4.jack7.elephant2.cat10", "A Whale of a Time", "fright", 3, 5, 2, 9),
  ] {
    store_comic(tab, code)
    expect tab.texts(css(".facts li")) == [
      "That gives a {force} up to {reach} spots from spot {from}.",
      "Chain {need} props or more, each setting off the next.",
      "The last must bounce him back up at spot {falls_at}.",
    ]

    (page, ticket) = (code.split('.').list().size, ".ticket[aria-current=true]")
    expect tab.name_of(css(ticket))
      == "Page {page}, {title}: a {force} from spot {from}, a fall at spot {falls_at}, and {need} props"
    expect tab.texts(css("{ticket} :is(strong, small)")) == ["{need} props", "{from} → {falls_at}"]
    expect tab.count(css("{ticket} .force.{force}")) == 1
    expect tab.count(css(".facts li:first-child .force.{force}")) == 1
  }
}

test "on a phone, the line above Hint and Peek stands apart from the numbered list" {
  tab = open_tab("/")
  for width in [320, 360, 390, 640] {
    tab.resize(width, 740)
    (list, line) = (tab.bounding_box(css(".facts ol")), tab.bounding_box(css(".controls p")))
    expect (width, line.y - (list.y + list.height) >= 12.0) == (width, true)
  }
}
