import test_tabs { BrowserTab, css, open_blank_tab }

with test_tabs

// US Letter is shorter than A4. This is what Chromium's margins leave of it, in pixels.
const paper_width = 739
const paper_height = 979.0

// Lists the comic's pages that wouldn't fit on a sheet. The first shares its sheet with the title.
fn overlong_pages(tab: BrowserTab, code: Str) -> List<Int> {
  tab.visit("/?comic={code}")
  tab.resize(paper_width, 1000)
  tab.set_printing(true)
  title = tab.bounding_box(css(".book header"))
  var overlong = List<Int>()
  for i, box in tab.bounding_boxes(css(".book article")) {
    top = if i == 0 { title.y } else { box.y }
    if box.y + box.height - top > paper_height { overlong.push(i + 1) }
  }

  tab.set_printing(false)
  overlong
}

test "each page of a perfect comic prints on one sheet" {
  expect overlong_pages(open_blank_tab(), "monday.goat1.ball7.elephant3.balloon1.mouse5.mop1") == []
}
