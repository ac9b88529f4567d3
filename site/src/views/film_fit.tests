// These check that a film can be seen and skipped without scrolling, in any window from 320 by 300.
import test_tabs { BoundingBox, BrowserTab, becomes_true, css, open_blank_tab, wait }
import ../helpers { new_comic, open_comic, open_page, star_code, start_film, store_comic }

with test_tabs

fn is_within(box: BoundingBox, width: Int, height: Int) -> Bool {
  box.x >= 0.0
    and box.y >= 0.0
    and box.x + box.width <= F64(width)
    and box.y + box.height <= F64(height)
}

// Lists what's wrong with the view of the film, in a window of this size.
fn faults(tab: BrowserTab, width: Int, height: Int) -> List<Text> {
  var found = List<Text>()
  (panel, cover) = (tab.bounding_box(css(".film")), tab.bounding_box(css(".closing")))
  for (name, part) in [("caption", css(".film .caption")), ("picture", css(".film canvas"))] {
    box = tab.bounding_box(part)
    if not is_within(box, width, height) { found.push("the {name} is off the screen") }
    if box.overlaps(cover) { found.push("the {name} is covered") }
    if box.y + box.height > panel.y + panel.height { found.push("the {name} is cut off") }
  }

  if not is_within(tab.bounding_box("Skip to the end"), width, height) {
    found.push("Skip is off the screen")
  }

  picture = tab.bounding_box(css(".film canvas"))
  if not picture.width.is_near(picture.height * 1680.0 / 896.0, 1) {
    found.push("the picture is out of shape")
  }

  found
}

// The first half second is for scrolling. Returns the captions that were shown.
fn watch_in_full_view(tab: BrowserTab, width: Int, height: Int) -> Set<Text> {
  var captions = Set<Text>()
  wait(500ms)
  while tab.is_visible("Skip to the end") {
    expect (width, height, faults(tab, width, height)) == (width, height, [])
    _ = captions.add(tab.texts(css(".film .caption"))[0])
    wait(500ms)
  }

  captions
}

test "on a phone that's on its side, the film is in full view throughout, and when watched again" {
  set_time_limit(120s)
  (width, height) = each((844, 390), (568, 320), (667, 375), (740, 300), (932, 430), (1024, 600))
  tab = new_comic("Thursday", [])
  tab.resize(width, height)
  tab.set_frame_rate(4)
  start_film(tab, "Unicycle", 5)
  expect watch_in_full_view(tab, width, height).size == 5
  tab.click("Watch again")
  expect watch_in_full_view(tab, width, height).size == 5
}

// The earlier panel has the size that the film had before it was ever fitted to a window.
fn is_full_size(tab: BrowserTab) -> Bool {
  (film, earlier) =
    (tab.bounding_box(css(".film canvas")), tab.bounding_box(css(".earlier canvas")))

  // A width that's worked out from a height is rounded to a 64th of a pixel.
  film.x.is_near(earlier.x, 0.1)
    and film.width.is_near(earlier.width, 0.1)
    and film.height.is_near(earlier.height, 0.1)
}

test "on an upright phone and on a laptop, the film is in full view at its full size" {
  (width, height) = each((390, 844), (1280, 800))
  tab = new_comic("Thursday", [])
  tab.resize(width, height)
  start_film(tab, "Unicycle", 5)
  wait(500ms)
  expect faults(tab, width, height) == [] and is_full_size(tab)
}

test "a picture that has shrunk keeps its size and place after the film, until she leaves the page" {
  tab = new_comic("Thursday", [])
  tab.resize(844, 390)
  tab.set_frame_rate(4)
  start_film(tab, "Unicycle", 5)
  wait(500ms)
  fitted = tab.bounding_box(css(".film canvas"))
  expect fitted.width < tab.bounding_box(css(".earlier canvas")).width
  expect becomes_true(10s, () => tab.is_visible("Turn the page"))
  expect tab.bounding_box(css(".film canvas")) == fitted
  tab.click("Turn the page")
  open_page(tab, 1)
  expect is_full_size(tab)
}

// Says how far the picture is from the bottom of the window, or from the box that's in front of it.
fn room_below(tab: BrowserTab, height: Int) -> F64 {
  (picture, box) = (tab.bounding_box(css(".film canvas")), tab.bounding_box(css(".closing")))
  is_beside = box.x >= picture.x + picture.width
  (if is_beside { F64(height) } else { box.y }) - (picture.y + picture.height)
}

// This comic's last page has all eight cards, beside a strip that's only one low row.
const short_strip_code = "wednesday.drum10.parrot1.balloon5.goat9.barrel7.cat8"

test "in any window, a film begins in full view, and is made no smaller than it has to be" {
  set_time_limit(120s)
  (code, has_touch) = each((star_code, true), (short_strip_code, false))
  tab = open_blank_tab()
  if has_touch { tab.add_touch_screen() }
  tab.visit("/")
  tab.set_frame_rate(2)
  store_comic(tab, code)
  open_page(tab, 6)

  // These are the narrowest and the widest of each layout.
  for width in [320, 480, 481, 640, 641, 1040, 1041, 1920] {
    for height in [300, 420, 620, 680] {
      tab.resize(width, height)
      tab.click("Watch again")
      wait(500ms)
      expect (width, height, faults(tab, width, height)) == (width, height, [])
      expect (width, height, is_full_size(tab) or room_below(tab, height) <= 4.0)
        == (width, height, true)
      tab.click("Skip to the end")
    }
  }
}

test "in the lowest windows, a film stays in full view as its captions grow and shrink" {
  set_time_limit(120s)
  width = each(320, 480, 641)
  tab = open_comic(star_code)
  tab.set_frame_rate(4)
  open_page(tab, 6)
  tab.resize(width, 300)
  tab.click("Watch again")
  expect watch_in_full_view(tab, width, 300).size == 9
}

test "a film is fitted afresh if the box with Skip changes its height as it plays" {
  tab = new_comic("Thursday", [])
  tab.resize(1280, 390)
  start_film(tab, "Unicycle", 5)
  wait(500ms)
  tab.resize(844, 390)
  wait(500ms)
  (film, box) = (tab.bounding_box(css(".film")), tab.bounding_box(css(".closing")))

  // The gaps above the film and below the box take 14 pixels, and the film's frame gives back 2.
  expect (film.height + box.height).is_near(390.0 - 12.0, 0.1)
}
