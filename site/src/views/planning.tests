import test_tabs { css, open_tab }
import ../helpers { store_comic }

with test_tabs

test "each scene's forecast and ticket state its own stumble" {
  set_time_limit(120s)
  tab = open_tab("/")
  for (code, title, force, reach, from, need, falls_at) in [
    ("monday", "The Wrong Ladder", "fright", 2, 2, 2, 6),
    ("monday.goat1", "Tea for Nine", "fright", 3, 4, 3, 8),
    ("monday.goat1.ball7", "A Piece of Cake", "push", 3, 8, 4, 3),
    ("monday.goat1.ball7.elephant3", "The Best Seat in the House", "bounce", 3, 3, 5, 7),
    ("monday.goat1.ball7.elephant3.balloon1", "A Grand Piano", "fright", 3, 8, 6, 4),
    (
      "monday.goat1.ball7.elephant3.balloon1.mouse5",
      "Bringing the House Down",
      "bounce",
      3,
      5,
      7,
      9,
    ),
    ("friday.parrot5", "A Sitting Duck", "push", 3, 3, 2, 7),
    ("friday.parrot5.unicycle4", "Out of His Depth", "bounce", 3, 7, 2, 4),
    ("wednesday.ball8.jack1.cat2", "Bath Night", "bounce", 3, 4, 3, 8),
    ("thursday.barrel6.balloon4.drum8.mop10", "All at Sea", "push", 3, 7, 4, 3),
    ("friday.parrot5.unicycle4.jack7.elephant2.cat10", "A Whale of a Time", "fright", 3, 5, 2, 9),
  ] {
    store_comic(tab, code)
    expect tab.texts(css(".facts li")) == [
      "That gives a {force} up to {reach} spots from spot {from}.",
      "Chain {need} props or more, each setting off the next.",
      "The last must bounce him back up at spot {falls_at}.",
    ]

    (page, ticket) = (code.split('.').list().size, ".ticket[aria-current=true]")
    expect tab.name_of(css(ticket))
      == "Page {page}, {title}: a {force} from spot {from}, a fall at spot {falls_at}, and {need} props"
    expect tab.texts(css("{ticket} :is(strong, small)")) == ["{need} props", "{from} → {falls_at}"]
    expect tab.count(css("{ticket} .force.{force}")) == 1
    expect tab.count(css(".facts li:first-child .force.{force}")) == 1
  }
}

test "on a phone, the line above Hint and Peek stands apart from the numbered list" {
  tab = open_tab("/")
  for width in [320, 360, 390, 640] {
    tab.resize(width, 740)
    (list, line) = (tab.bounding_box(css(".facts ol")), tab.bounding_box(css(".controls p")))
    expect (width, line.y - (list.y + list.height) >= 12.0) == (width, true)
  }
}
