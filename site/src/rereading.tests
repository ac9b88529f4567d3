// These read a drawn page while a draft for another one waits.
import test_tabs { BrowserTab, css }
import ./app { ring_shown, tickets }
import ./changing { open_page }
import ./unicycle { new_comic }

with test_tabs

const no_prop_described = "A card shows what sets the prop off ▸ and what it gives to the next one."

fn reread_with_parrot_waiting() -> BrowserTab {
  tab = new_comic("Monday", [("Goat", 1)])
  for control in ["Turn the page", "Peek", "Parrot", "Spot 10"] { tab.click(control) }
  open_page(tab, 1)
  tab
}

fn expect_true_row(tab: BrowserTab) {
  expect tab.count(css(".stamp")) == 0
  expect tab.texts(css("nav li:nth-child(-n+2) :is(strong, small)"))
    == ["Page 1", "Saved by 2", "3 props", "4 → 8"]
}

fn expect_parrot_still_waits(tab: BrowserTab) {
  tab.click("Turn the page")
  expect ring_shown(tab).ends_with("parrot on spot 10.")
  expect tab.attribute("Peek", "aria-pressed") == "true"
  expect tab.has_text(css(".properties"), "If the parrot is")
}

test "with Peek on, a page that's only read has no preview in the row" {
  tab = reread_with_parrot_waiting()
  expect_true_row(tab)
  expect_parrot_still_waits(tab)
}

test "a page that's only read doesn't describe the prop that waits" {
  tab = reread_with_parrot_waiting()
  expect tab.texts(css(".properties")) == [no_prop_described]
  expect not tab.screen().lower_ascii().contains("parrot")
  tab.click("Cat")
  expect tab.has_text(css(".properties"), "If the cat is")
}

test "the row has a preview for just as long as that page is being changed" {
  tab = reread_with_parrot_waiting()
  for control in ["Try another detail", "Parrot", "Spot 10"] { tab.click(control) }
  expect tab.texts(css(".stamp")) == List.filled(6, "Preview")
  expect tickets(tab)[0] == "Preview: Page 1, The Wrong Ladder: In the net"
  tab.click("Keep it as it was")
  expect_true_row(tab)
  expect tab.texts(css(".properties")) == [no_prop_described]
  expect_parrot_still_waits(tab)
}
