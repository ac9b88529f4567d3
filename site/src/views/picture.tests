// These read pixels back from the canvases. Positions are in the tent's units, 1200 across.
import test_tabs { BrowserTab, TestColor, css, open_tab }
import ../app { play }

with test_tabs

const bucket_blue = TestColor { r: 54, g: 121, b: 214, a: 255 }
const overalls_blue = bucket_blue
const cat_orange = TestColor { r: 255, g: 138, b: 43, a: 255 }

fn color_in(tab: BrowserTab, panel: Str, x: F64, y: F64) -> TestColor {
  canvas = css("{panel} canvas")
  scale = tab.bounding_box(canvas).width / 1200.0
  tab.color_at(canvas, x * scale, y * scale)
}

fn spots_with(tab: BrowserTab, panel: Str, color: TestColor, height: F64) -> List<Int> {
  spots = List.filled_by(10, i => i + 1)
  spots.filter(spot => color_in(tab, panel, 28.0 + 104.0 * F64(spot), 572.0 - height) == color)
}

test "a prop is drawn under the button that was pressed, and nowhere else" {
  tab = open_tab("/")
  tab.click("Mop")
  for spot in [9, 1] {
    tab.click("Spot {spot}")
    expect spots_with(tab, ".earlier", bucket_blue, 9) == [spot]
    (button, canvas) =
      (tab.bounding_box("Spot {spot}, mop"), tab.bounding_box(css(".earlier canvas")))
    middle = (button.x + button.width / 2.0 - canvas.x) * 1200.0 / canvas.width
    expect middle.is_near(28.0 + 104.0 * F64(spot), 2)
  }
}

test "the earlier panel keeps the cat where it was, and the last shows where it ended up" {
  tab = open_tab("/")
  play(tab, "Mouse", 2)
  expect spots_with(tab, ".earlier", cat_orange, 73) == [4]
  expect spots_with(tab, ".film", cat_orange, 73) == [5]
}

test "he's drawn on the wire over spot 6 after a rescue, and not after a fall" {
  tab = open_tab("/")
  play(tab, "Mouse", 2)
  expect color_in(tab, ".film", 652, 236) == overalls_blue
  tab.click("Try another detail")
  play(tab, "Mop", 10)
  expect color_in(tab, ".film", 652, 236) != overalls_blue
  expect color_in(tab, ".film", 660, 418) == overalls_blue
}
