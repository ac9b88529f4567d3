import test_tabs { BrowserTab, css }
import ../helpers { new_comic, open_page, results }

with test_tabs

fn second_ticket(tab: BrowserTab) -> List<Text> {
  tab.texts(css("nav li:nth-child(2) :is(strong, small)"))
}

test "a film that's watched again hides its result if it's the latest page's, and not otherwise" {
  tab = new_comic("Monday", [("Goat", 1), ("Beach ball", 7)])
  open_page(tab, 1)
  tab.click("Watch again")
  expect results(tab) == ["Saved by 2", "Saved by 3"]
  open_page(tab, 2)
  tab.click("Watch again")
  expect second_ticket(tab) == ["3 props", "4 → 8"]
  tab.click("Skip to the end")
  expect second_ticket(tab) == ["Page 2", "Saved by 3"]
}
