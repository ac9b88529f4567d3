import test_tabs { BrowserTab, css, open_tab }
import ../helpers { new_comic, open_page, play, results, start_film, tickets }

with test_tabs

test "the program shows how each page went, and what the rest will need" {
  tab = open_tab("/")
  play(tab, "Mouse", 2)
  tab.click("Turn the page")
  start_film(tab, "Mop", 1)
  expect tickets(tab)[1]
    == "Page 2, Tea for Nine: a fright from spot 4, a fall at spot 8, and 3 props"
  tab.click("Skip to the end")
  expect tickets(tab) == [
    "Page 1, The Wrong Ladder: Saved by 2",
    "Page 2, Tea for Nine: In the net",
    "Page 3, Out of His Depth: a bounce from spot 7, a fall at spot 4, and 3 props",
    "Page 4, The Best Seat in the House: a bounce from spot 3, a fall at spot 7, and 4 props",
    "Page 5, A Grand Piano: a fright from spot 8, a fall at spot 4, and 5 props",
    "Page 6, Bringing the House Down: a bounce from spot 5, a fall at spot 9, and 6 props",
  ]
}

fn second_ticket(tab: BrowserTab) -> List<Text> {
  tab.texts(css("nav li:nth-child(2) :is(strong, small)"))
}

test "a film that's watched again hides its result if it's the latest page's, and not otherwise" {
  tab = new_comic("Monday", [("Goat", 1), ("Beach ball", 7)])
  open_page(tab, 1)
  tab.click("Watch again")
  expect results(tab) == ["Saved by 2", "Saved by 3"]
  open_page(tab, 2)
  tab.click("Watch again")
  expect second_ticket(tab) == ["3 props", "4 → 8"]
  tab.click("Skip to the end")
  expect second_ticket(tab) == ["Page 2", "Saved by 3"]
}
