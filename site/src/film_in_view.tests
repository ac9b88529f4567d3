// These check that a film can be seen and skipped without scrolling, in any window from 320 by 300.
import test_tabs { BoundingBox, BrowserTab, becomes_true, css, wait }
import ./app { start_film }
import ./unicycle { new_comic }

with test_tabs

fn is_within(box: BoundingBox, width: Int, height: Int) -> Bool {
  box.x >= 0.0
    and box.y >= 0.0
    and box.x + box.width <= F64(width)
    and box.y + box.height <= F64(height)
}

// Lists what's wrong with the view of the film, in a window of this size.
fn faults(tab: BrowserTab, width: Int, height: Int) -> List<Text> {
  var found = List<Text>()
  (panel, cover) = (tab.bounding_box(css(".film")), tab.bounding_box(css(".closing")))
  for (name, part) in [("caption", css(".film .caption")), ("picture", css(".film canvas"))] {
    box = tab.bounding_box(part)
    if not is_within(box, width, height) { found.push("the {name} is off the screen") }
    if box.overlaps(cover) { found.push("the {name} is covered") }
    if box.y + box.height > panel.y + panel.height { found.push("the {name} is cut off") }
  }

  if not is_within(tab.bounding_box("Skip to the end"), width, height) {
    found.push("Skip is off the screen")
  }

  picture = tab.bounding_box(css(".film canvas"))
  if not picture.width.is_near(picture.height * 1680.0 / 896.0, 1) {
    found.push("the picture is out of shape")
  }

  found
}

// The first half second is for scrolling. Returns the captions that were shown.
fn watch_in_full_view(tab: BrowserTab, width: Int, height: Int) -> Set<Text> {
  var captions = Set<Text>()
  wait(500ms)
  while tab.is_visible("Skip to the end") {
    expect (width, height, faults(tab, width, height)) == (width, height, [])
    _ = captions.add(tab.texts(css(".film .caption"))[0])
    wait(500ms)
  }

  captions
}

test "on a phone that's on its side, the film is in full view throughout, and when watched again" {
  set_time_limit(120s)
  (width, height) = each((844, 390), (568, 320), (667, 375), (740, 300), (932, 430), (1024, 600))
  tab = new_comic("Thursday", [])
  tab.resize(width, height)
  tab.set_frame_rate(4)
  start_film(tab, "Unicycle", 5)
  expect watch_in_full_view(tab, width, height).size == 5
  tab.click("Watch again")
  expect watch_in_full_view(tab, width, height).size == 5
}

// The earlier panel has the size that the film had before it was ever fitted to a window.
fn is_full_size(tab: BrowserTab) -> Bool {
  (film, earlier) =
    (tab.bounding_box(css(".film canvas")), tab.bounding_box(css(".earlier canvas")))
  film.x == earlier.x and film.width == earlier.width and film.height.is_near(earlier.height, 0.1)
}

test "on an upright phone and on a laptop, the film is in full view at its full size" {
  (width, height) = each((390, 844), (1280, 800))
  tab = new_comic("Thursday", [])
  tab.resize(width, height)
  start_film(tab, "Unicycle", 5)
  wait(500ms)
  expect faults(tab, width, height) == [] and is_full_size(tab)
}
