// These print the whole comic.
import test_tabs { BrowserTab, css, open_blank_tab }
import ../helpers { star_code }
import ../rules/codes { to_code }
import ../rules/props { Edition }
import ../rules/tours { toured_comics }

with test_tabs

// US Letter is shorter than A4. This is what Chromium's margins leave of it, in pixels.
const paper_width = 739
const paper_height = 979.0

// Lists the comic's pages that wouldn't fit on a sheet. The first shares its sheet with the title.
fn overlong_pages(tab: BrowserTab, code: Str) -> List<Int> {
  tab.visit("/?comic={code}")
  tab.resize(paper_width, 1000)
  tab.set_printing(true)
  title = tab.bounding_box(css(".book header"))
  var overlong = List<Int>()
  for i, box in tab.bounding_boxes(css(".book article")) {
    top = if i == 0 { title.y } else { box.y }
    if box.y + box.height - top > paper_height { overlong.push(i + 1) }
  }

  tab.set_printing(false)
  overlong
}

test "each page of a perfect comic prints on one sheet" {
  expect overlong_pages(open_blank_tab(), star_code) == []
}

test "a page prints on one sheet whatever the length of its chain, even under the title" {
  set_time_limit(120s)
  tab = open_blank_tab()
  var tried = Set<(Int, Bool)>()
  for comic in Edition.all.flat_map(toured_comics) {
    shapes: List<(Int, Bool)> =
      comic.pages.map(page => (Int(page.accident.links.size), page.setup.scene == :bulb))
    if shapes.all(shape => tried.has(shape)) { continue }
    for shape in shapes { tried.add(shape) }
    expect overlong_pages(tab, to_code(comic)) == []
  }

  // The ring never holds more than eight props, or three on the first page.
  for links in 0..=8 { expect tried.has((links, false)) }
  for links in 1..=3 { expect tried.has((links, true)) }
}
