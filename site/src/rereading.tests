// These read a drawn page while a draft for another one waits.
import random
import test_tabs { BrowserTab, css, open_tab }
import ./helpers {
  new_comic, open_comic, open_page, play, read_comic, ring_shown, save_of, status, store_comic,
  tickets,
}
import ./words { properties, ring_description }

with test_tabs

test "an old page can be read again, and the draft waits meanwhile" {
  tab = open_tab("/")
  play(tab, "Mouse", 2)
  tab.click("Turn the page")
  play(tab, "Mop", 1)
  expect tab.is_visible("Try another detail")
  tab.click("Turn the page")
  tab.click("Goat")
  open_page(tab, 1)
  expect ring_shown(tab) == "In the ring: mouse on spot 2, cat on spot 4, drum on spot 6."
  expect tab.is_visible("Try another detail")
  tab.click("Mouse")
  open_page(tab, 3)
  expect status(tab) == ["Now pick a spot for the goat."]
}

const no_prop_described = "A card shows what sets the prop off ▸ and what it gives to the next one."

fn reread_with_parrot_waiting() -> BrowserTab {
  tab = new_comic("Monday", [("Goat", 1)])
  for control in ["Turn the page", "Peek", "Parrot", "Spot 10"] { tab.click(control) }
  open_page(tab, 1)
  tab
}

fn expect_true_row(tab: BrowserTab) {
  expect tab.count(css(".stamp")) == 0
  expect tab.texts(css("nav li:nth-child(-n+2) :is(strong, small)"))
    == ["Page 1", "Saved by 2", "3 props", "4 → 8"]
}

fn expect_parrot_still_waits(tab: BrowserTab) {
  tab.click("Turn the page")
  expect ring_shown(tab).ends_with("parrot on spot 10.")
  expect tab.attribute("Peek", "aria-pressed") == "true"
  expect tab.has_text(css(".properties"), "If the parrot is")
}

test "with Peek on, a page that's only read has no preview in the row" {
  tab = reread_with_parrot_waiting()
  expect_true_row(tab)
  expect_parrot_still_waits(tab)
}

test "a page that's only read doesn't describe the prop that waits" {
  tab = reread_with_parrot_waiting()
  expect tab.texts(css(".properties")) == [no_prop_described]
  expect not tab.screen().lower_ascii().contains("parrot")
  tab.click("Cat")
  expect tab.has_text(css(".properties"), "If the cat is")
}

test "a card that's pressed on a read page is still described on the next, and the draft stays" {
  tab = new_comic("Monday", [("Goat", 1)])
  for control in ["Turn the page", "Parrot", "Spot 10"] { tab.click(control) }
  open_page(tab, 1)
  tab.click("Cat")
  tab.click("Turn the page")
  expect status(tab) == ["The parrot is on spot 10."]
  expect tab.has_text(css(".properties"), "If the cat is")
}

test "the row has a preview for just as long as that page is being changed" {
  tab = reread_with_parrot_waiting()
  for control in ["Try another detail", "Parrot", "Spot 10"] { tab.click(control) }
  expect tab.texts(css(".stamp")) == List.filled(6, "Preview")
  expect tickets(tab)[0] == "Preview: Page 1, The Wrong Ladder: In the net"
  tab.click("Keep it as it was")
  expect_true_row(tab)
  expect tab.texts(css(".properties")) == [no_prop_described]
  expect_parrot_still_waits(tab)
}

// A page that's being read has the ring that was saved, and tells of no prop but that ring's.
fn expect_only_its_own(tab: BrowserTab, code: Str) {
  comic = read_comic(code)
  index = tickets(tab).find(tab.name_of(css(".ticket[aria-current=true]"))) else panic("no ticket")
  ring = comic.pages[index].accident.earlier
  expect ring_shown(tab) == ring_description(ring)
  expect tab.count(css(".prop-card:is(.in-ring, [aria-pressed=true]), .leftovers")) == 0
  described = tab.texts(css(".properties"))[0]
  expect described == no_prop_described
    or ring.details().any(it => described == properties(it.prop, comic.edition))
}

// Each kind of control is tried as often as another, so that drafts are often whole.
fn press_any_control(tab: BrowserTab, edit rng: random.Rng) {
  loop {
    control = match rng.below(5) {
      0 => "nav li:nth-child({1 + rng.below(6)}) [aria-disabled=false]"
      1 => ".prop-card:nth-child({1 + rng.below(12)})"
      2 => ".spot:nth-child({1 + rng.below(10)})"
      3 => ".controls button:enabled:nth-of-type({1 + rng.below(4)})"
      else => ".closing button:nth-of-type({1 + rng.below(4)})"
    }

    if tab.count(css(control)) == 1 { return tab.click(css(control)) }
  }
}

test "whatever she presses, only a peek at a change alters the row, and a read page is its own" {
  set_time_limit(120s)
  var rng = random.new(each(1, 2, 3)), readings = 0
  (tab, fresh) = (open_comic("v2.monday.goat1.ball7"), open_tab("/", browser: "another"))
  tab.set_frame_rate(2)
  tab.click("Peek")
  for _ in 0..60 {
    press_any_control(tab, edit rng)
    if tab.is_visible("Skip to the end") { tab.click("Skip to the end") }

    // The other browser has the same comic, and has never had a draft.
    code = save_of(tab) else panic("the comic is saved")
    store_comic(fresh, code)
    is_peeking_at_change =
      tab.is_visible("Keep it as it was") and tab.attribute("Peek", "aria-pressed") == "true"
    if not is_peeking_at_change { expect tickets(tab) == tickets(fresh) }
    if tab.is_visible("Watch again") {
      expect_only_its_own(tab, code)
      readings += 1
    }
  }

  expect readings >= 5
}
