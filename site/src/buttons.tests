// These check that no button is cut off, at any width from 320 up.
import test_tabs { BrowserTab, css }
import ./helpers { change_page, open_comic, open_page, star_code }

with test_tabs

// These are the narrowest of each layout, and some common phones.
const widths = [320, 360, 375, 390, 481, 641, 761, 1041, 1161, 1366]

// Lists the parts that stick out of whatever holds them.
fn sticking_out(tab: BrowserTab, holder: Str, parts: Str) -> List<Text> {
  holders = tab.bounding_boxes(css(holder))
  tab.bounding_boxes(css("{holder} {parts}"))
    .filter(part => {
      not holders.any(it => {
        it.overlaps(part) and it.x + 1.0 <= part.x and part.x + part.width <= it.x + it.width - 1.0
      })
    })
    .map(part => "{holder} {parts} at {part.x}")
}

fn expect_whole_buttons(tab: BrowserTab) {
  for width in widths {
    tab.resize(width, 740)
    var faults = sticking_out(tab, ".app", "button:not(.prop-card)")
      + sticking_out(tab, ":is(.forecast, .closing, .summary)", "button")
      + sticking_out(tab, "button", ":is(strong, small, svg, .stamp)")
    for label in tab.texts(css("button:not(.plain, .icon)")) {
      if tab.overflows_horizontally(label) { faults.push(label) }
    }

    // A card's name is cut short if there's no room, and this is the longest.
    jack = css("[aria-label^=Jack] strong")
    if tab.count(jack) > 0 and tab.overflows_horizontally(jack) { faults.push("Jack-in-the-box") }
    expect (width, faults) == (width, [])
  }
}

test "every button is whole while a page is changed, and afterward" {
  set_time_limit(120s)
  tab = open_comic(star_code)
  expect_whole_buttons(tab)
  change_page(tab, 1)
  tab.click("Elephant")
  tab.click("Spot 7")
  tab.click("Peek")
  expect_whole_buttons(tab)
  tab.click("Let him stumble!")
  expect_whole_buttons(tab)
  tab.click("Skip to the end")
  expect_whole_buttons(tab)
}

test "every button is whole when Hint offers a way back, and on a page that's only read" {
  set_time_limit(120s)
  tab = open_comic("friday.mop6.elephant4")
  tab.click("Hint")
  expect_whole_buttons(tab)
  open_page(tab, 1)
  expect_whole_buttons(tab)
}
