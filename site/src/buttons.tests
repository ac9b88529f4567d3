// These check that no button is cut off, at any width from 320 up, and that a press which comes
// twice or too late does no harm.
import test_tabs { BrowserTab, becomes_true, css, open_tab, wait }
import ./helpers {
  change_page, headline, open_comic, open_page, play, save_of, star_code, start_film,
}

with test_tabs

// These are the narrowest of each layout, and some common phones.
const widths = [320, 360, 375, 390, 481, 641, 761, 1041, 1161, 1366]

// Lists the parts that stick out of whatever holds them.
fn sticking_out(tab: BrowserTab, holder: Str, parts: Str) -> List<Text> {
  holders = tab.bounding_boxes(css(holder))
  tab.bounding_boxes(css("{holder} {parts}"))
    .filter(part => {
      not holders.any(it => {
        it.overlaps(part) and it.x + 1.0 <= part.x and part.x + part.width <= it.x + it.width - 1.0
      })
    })
    .map(part => "{holder} {parts} at {part.x}")
}

fn expect_whole_buttons(tab: BrowserTab) {
  for width in widths {
    tab.resize(width, 740)
    var faults = sticking_out(tab, ".app", "button:not(.prop-card)")
      + sticking_out(tab, ":is(.forecast, .closing, .summary)", "button")
      + sticking_out(tab, "button", ":is(strong, small, svg, .stamp)")
    for label in tab.texts(css("button:not(.plain, .icon)")) {
      if tab.overflows_horizontally(label) { faults.push(label) }
    }

    // A card's name is cut short if there's no room, and this is the longest.
    jack = css("[aria-label^=Jack] strong")
    if tab.count(jack) > 0 and tab.overflows_horizontally(jack) { faults.push("Jack-in-the-box") }
    expect (width, faults) == (width, [])
  }
}

test "every button is whole while a page is changed, and afterward" {
  set_time_limit(120s)
  tab = open_comic(star_code)
  expect_whole_buttons(tab)
  change_page(tab, 1)
  tab.click("Elephant")
  tab.click("Spot 7")
  tab.click("Peek")
  expect_whole_buttons(tab)
  tab.click("Let him stumble!")
  expect_whole_buttons(tab)
  tab.click("Skip to the end")
  expect_whole_buttons(tab)
}

test "every button is whole when Hint offers a way back, and on a page that's only read" {
  set_time_limit(120s)
  tab = open_comic("friday.mop6.elephant4")
  tab.click("Hint")
  expect_whole_buttons(tab)
  open_page(tab, 1)
  expect_whole_buttons(tab)
}

test "each screen fits a phone" {
  tab = open_tab("/")
  tab.resize(360, 740)
  expect not tab.overflows_horizontally(css("html"))
  play(tab, "Elephant", 8)
  expect not tab.overflows_horizontally(css("html"))
  tab.visit("/?comic=monday.goat1")
  expect not tab.overflows_horizontally(css("html"))
}

test "a double click draws one page, and stays on it" {
  tab = open_tab("/")
  tab.resize(1366, 768)
  tab.click("Mouse")
  tab.click("Spot 2")
  tab.double_click("Let him stumble!")
  tab.double_click("Skip to the end")
  expect headline(tab) == ["Saved by the background!"]
  expect save_of(tab) == "v2.monday.mouse2"
}

test "with no film, a double click that saves a change doesn't also undo it" {
  tab = open_comic(star_code)
  tab.set_reduced_motion(true)
  change_page(tab, 1)
  tab.click("Mouse")
  tab.click("Spot 2")

  // At this size, Undo comes up just where the button was.
  tab.resize(360, 620)
  pressed = tab.bounding_box("Let him stumble!")
  tab.double_click("Let him stumble!")
  expect save_of(tab) == "monday.mouse2.ball7.elephant3.balloon1.goat5.mop1"
  expect pressed.overlaps(tab.bounding_box("Undo this change"))
}

test "on a phone, a press that's too late to skip the film doesn't reopen the page" {
  tab = open_tab("/")
  tab.resize(360, 740)
  tab.set_frame_rate(5)
  start_film(tab, "Mouse", 2)
  wait(1s)
  tab.point_at("Skip to the end", tab.bounding_box("Skip to the end").width * 0.75, 16)
  expect becomes_true(10s, () => tab.is_visible("Turn the page"))
  tab.pointer_down()
  tab.pointer_up()
  expect save_of(tab) == "v2.monday.mouse2" and not tab.is_visible("Keep it as it was")
}

fn expect_clear_of_skip(tab: BrowserTab, buttons: [Str], tried_widths: [Int]) {
  for width in tried_widths {
    for height in [320, 740, 1400] {
      tab.resize(width, height)
      tab.click("Watch again")
      wait(1s)
      skip = tab.bounding_box("Skip to the end")
      tab.click("Skip to the end")
      for button in buttons {
        expect (width, height, skip.overlaps(tab.bounding_box(button))) == (width, height, false)
      }
    }
  }
}

test "at no size does the button that changes a page take the place of Skip" {
  set_time_limit(120s)
  tab = open_tab("/")
  tab.set_frame_rate(2)
  play(tab, "Mouse", 2)
  expect_clear_of_skip(
    tab,
    ["Try another detail"],
    [320, 360, 390, 480, 481, 568, 640, 641, 768, 1040, 1041, 1920],
  )
}

test "at no size does a button that changes a changed page take the place of Skip" {
  set_time_limit(120s)
  tab = open_comic(each("monday.goat1", star_code))
  tab.set_frame_rate(2)
  change_page(tab, 1)
  play(tab, "Mouse", 2)
  expect_clear_of_skip(tab, ["Try another detail", "Undo this change"], [320, 480, 481, 1040, 1041])
}
