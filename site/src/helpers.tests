// What the page's tests share: a comic to start from, a reader's steps, and what she can see.
import json
import test_tabs { BrowserTab, css, open_tab }
import ./rules/codes { from_code }
import ./rules/comic { Comic }

// He's saved on all six pages of this comic.
pub const star_code = "monday.goat1.ball7.elephant3.balloon1.mouse5.mop1"
pub const star_results: List<Text> = List.filled_by(6, i => "Saved by {i + 2}")

pub fn read_comic(code: Str) -> Comic { from_code(code) else panic("{code} can't be read") }

// The page takes this for another tab's save.
pub fn store_comic(tab: BrowserTab, code: Str) { tab.store(:local, "comic", "\"{code}\"") }

pub fn open_comic(code: Str) -> BrowserTab {
  tab = open_tab("/")
  store_comic(tab, code)
  tab
}

// Plays these details on a new comic, and stays on the last page.
pub fn new_comic(night: Str, details: [(Str, Int)]) -> BrowserTab {
  tab = open_tab("/")
  start_night(tab, night)
  for i, (card, spot) in details {
    if i > 0 { tab.click("Turn the page") }
    play(tab, card, spot)
  }

  tab
}

pub fn start_night(tab: BrowserTab, night: Str) {
  tab.click("New comic")
  tab.click(night)
}

pub fn open_page(tab: BrowserTab, number: Int) {
  tab.click(css("nav li:nth-child({number}) button"))
}

pub fn change_page(tab: BrowserTab, number: Int) {
  open_page(tab, number)
  tab.click("Try another detail")
}

pub fn start_film(tab: BrowserTab, card: Str, spot: Int) {
  tab.click(card)
  tab.click("Spot {spot}")
  tab.click("Let him stumble!")
}

pub fn play(tab: BrowserTab, card: Str, spot: Int) {
  start_film(tab, card, spot)
  tab.click("Skip to the end")
}

pub fn save_of(tab: BrowserTab) -> Text? { json.try_decode<Text>(try tab.stored(:local, "comic")) }

pub fn ring_shown(tab: BrowserTab) -> Text { tab.name_of(css(".earlier canvas")) }

// This is the line above Hint and Peek.
pub fn status(tab: BrowserTab) -> List<Text> { tab.texts(css(".controls [role=status]")) }

pub fn headline(tab: BrowserTab) -> List<Text> { tab.texts(css(".film .caption")) }

// This is the list of what a change did to the later pages.
pub fn news(tab: BrowserTab) -> List<Text> { tab.texts(css(".closing li")) }

pub fn tickets(tab: BrowserTab) -> List<Text> {
  List.filled_by(6, i => tab.name_of(css("nav li:nth-child({i + 1}) button")))
}

// Lists how each drawn page went, as its ticket says.
pub fn results(tab: BrowserTab) -> List<Text> { tab.texts(css(".ticket:not(.coming) small")) }

// Reads the signs on a card or a spot, as in "push or bounce ▸ push".
pub fn recipe(tab: BrowserTab, within: Str) -> Text {
  "{signs(tab, "{within} .causes > ")} ▸ {signs(tab, "{within} .recipe > ")}"
}

fn signs(tab: BrowserTab, selector: Str) -> Text {
  ["push", "fright", "bounce"].filter(it => tab.count(css("{selector}.{it}")) == 1).join(" or ")
}
