// These read pixels back from the canvases. Positions are in the tent's units, 1200 across.
import test_tabs { BrowserTab, TestColor, css, open_tab }
import ../art/arrows { trace_of }
import ../art/badges { Badge, badges_for }
import ../art/pencil { ghost_drop }
import ../film/frames { frame }
import ../film/timing { last_moment }
import ../helpers { open_comic, open_page, play, read_comic, star_code }

with test_tabs

const bucket_blue = TestColor { r: 54, g: 121, b: 214, a: 255 }
const overalls_blue = bucket_blue
const elephant_gray = TestColor { r: 170, g: 179, b: 203, a: 255 }
const fright_purple = TestColor { r: 125, g: 53, b: 196, a: 255 }
const bounce_teal = TestColor { r: 7, g: 125, b: 107, a: 255 }
const bare_spot = TestColor { r: 239, g: 196, b: 116, a: 255 }
const cat_orange = TestColor { r: 255, g: 138, b: 43, a: 255 }

fn color_in(tab: BrowserTab, panel: Str, x: F64, y: F64) -> TestColor {
  canvas = css("{panel} canvas")
  scale = tab.bounding_box(canvas).width / 1200.0
  tab.color_at(canvas, x * scale, y * scale)
}

fn spots_with(tab: BrowserTab, panel: Str, color: TestColor, height: F64) -> List<Int> {
  spots = List.filled_by(10, i => i + 1)
  spots.filter(spot => color_in(tab, panel, 28.0 + 104.0 * F64(spot), 572.0 - height) == color)
}

test "a prop is drawn under the button that was pressed, and nowhere else" {
  tab = open_tab("/")
  tab.click("Mop")
  for spot in [9, 1] {
    tab.click("Spot {spot}")
    expect spots_with(tab, ".earlier", bucket_blue, 9) == [spot]
    (button, canvas) =
      (tab.bounding_box("Spot {spot}, mop"), tab.bounding_box(css(".earlier canvas")))
    middle = (button.x + button.width / 2.0 - canvas.x) * 1200.0 / canvas.width
    expect middle.is_near(28.0 + 104.0 * F64(spot), 2)
  }
}

test "the earlier panel keeps the cat where it was, and the last shows where it ended up" {
  tab = open_tab("/")
  play(tab, "Mouse", 2)
  expect spots_with(tab, ".earlier", cat_orange, 73) == [4]
  expect spots_with(tab, ".film", cat_orange, 73) == [5]
}

test "he's drawn on the wire over spot 6 after a rescue, and not after a fall" {
  tab = open_tab("/")
  play(tab, "Mouse", 2)
  expect color_in(tab, ".film", 652, 236) == overalls_blue
  tab.click("Try another detail")
  play(tab, "Mop", 10)
  expect color_in(tab, ".film", 652, 236) != overalls_blue
  expect color_in(tab, ".film", 660, 418) == overalls_blue
}

test "Peek numbers the links on the picture" {
  tab = open_tab("/")
  tab.click("Elephant")
  tab.click("Spot 8")

  // This is the rim of the badge on the first arrow, which goes from the wire down to the cat.
  expect color_in(tab, ".earlier", 329.6, 360.4) != fright_purple
  tab.click("Peek")
  expect color_in(tab, ".earlier", 329.6, 360.4) == fright_purple
}

test "each link's panel has a picture of its own" {
  tab = open_tab("/")
  play(tab, "Elephant", 8)

  // The third link is the drum frightening the elephant, whose back leg is at the lower right.
  legs = [2, 3, 4].map(panel => color_in(tab, ".strip li:nth-child({panel})", 1030, 740))
  expect legs.map(color => color == elephant_gray) == [false, false, true]
}

test "a drawn page's earlier panel has the prop that was added" {
  tab = open_tab("/?comic=monday.mop9")
  expect spots_with(tab, ".earlier", bucket_blue, 9) == [9]
}

test "the arrows and the glow take in the prop that's being tried" {
  tab = open_tab("/")
  tab.click("Elephant")
  expect spots_with(tab, ".earlier", bare_spot, -5) == [5, 6, 7, 8, 9, 10]

  // This is the head of the arrow from the drum to spot 8.
  expect color_in(tab, ".earlier", 835, 473) != fright_purple
  tab.click("Spot 8")
  expect color_in(tab, ".earlier", 835, 473) == fright_purple
  expect spots_with(tab, ".earlier", bare_spot, -5) == [1, 2, 3, 4, 8]
}

test "WHOOPS! is painted in the stumble's panel, and doesn't run off the edge of the next" {
  tab = open_comic(star_code)
  open_page(tab, 6)
  expect has_lettering(tab, ".strip li:nth-child(1)", 900)
  expect not has_lettering(tab, ".strip li:nth-child(2)", 1190)
}

// Looks down the top half of a panel.
fn has_lettering(tab: BrowserTab, panel: Str, x: F64) -> Bool {
  List.filled_by(45, i => color_in(tab, panel, x, 10.0 * F64(i + 1))).has(bounce_teal)
}

test "Peek's leftovers are drawn over the numbers of the spots where they'll be" {
  tab = open_tab("/")
  tab.click("Peek")
  tab.click("Mouse")
  tab.click("Spot 2")
  (canvas, digits) = (css(".leftovers canvas"), css(".leftovers .digits span"))
  expect tab.texts(digits) == List.filled_by(10, i => "{i + 1}")

  // The cat leaps from 4 to 5, and its head is about a third of the way down.
  box = tab.bounding_box(canvas)
  colors = tab.bounding_boxes(digits)
    .map(digit => tab.color_at(canvas, digit.x + digit.width / 2.0 - box.x, box.height * 0.35))
  expect colors.find(cat_orange) == 4 and colors.count(it => it == cat_orange) == 1
}

// Lists the numbers whose discs show nothing but white, in a circle round the digit.
fn uncovered(tab: BrowserTab, panel: Str, badges: [Badge]) -> List<Text> {
  white = TestColor { r: 255, g: 253, b: 247, a: 255 }
  around = [(10, 0), (-10, 0), (8, 6), (8, -6), (-8, 6), (-8, -6)]
  badges
    .filter(
      it => around.all(
        ((x, y)) => color_in(tab, panel, it.at.x + F64(x), it.at.y + F64(y)) == white
      )
    )
    .map(it => it.label)
}

test "nothing is painted over the eight numbers of a long chain, in Peek or in the last picture" {
  set_time_limit(120s)
  code = "monday.goat1.ball7.elephant3.balloon1.mouse5"
  (tab, page) = (open_comic(code), read_comic("{code}.parrot10").pages[5])
  numbers = List.filled_by(8, i => "{i + 1}")
  tab.click("Parrot")
  tab.click("Spot 10")
  tab.click("Peek")
  peeked = trace_of(page, it => it.spot, ends_below: ghost_drop)
  expect uncovered(tab, ".earlier", badges_for(peeked)) == numbers
  tab.click("Let him stumble!")
  tab.click("Skip to the end")
  expect uncovered(tab, ".film", badges_for(frame(page, last_moment(page)).effects)) == numbers
}
