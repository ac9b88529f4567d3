import test_tabs { BrowserTab, css, open_blank_tab }
import ../helpers { open_comic, ring_shown, save_of, star_code }
import ../rules/codes { to_code }
import ../rules/props { Edition }
import ../rules/tours { toured_comics }

with test_tabs

// US Letter is shorter than A4. This is what Chromium's margins leave of it, in pixels.
const paper_width = 739
const paper_height = 979.0

// Lists the comic's pages that wouldn't fit on a sheet. The first shares its sheet with the title.
fn overlong_pages(tab: BrowserTab, code: Str) -> List<Int> {
  tab.visit("/?comic={code}")
  tab.resize(paper_width, 1000)
  tab.set_printing(true)
  title = tab.bounding_box(css(".book header"))
  var overlong = List<Int>()
  for i, box in tab.bounding_boxes(css(".book article")) {
    top = if i == 0 { title.y } else { box.y }
    if box.y + box.height - top > paper_height { overlong.push(i + 1) }
  }

  tab.set_printing(false)
  overlong
}

test "each page of a perfect comic prints on one sheet" {
  expect overlong_pages(open_blank_tab(), star_code) == []
}

test "a page prints on one sheet whatever the length of its chain, even under the title" {
  set_time_limit(120s)
  tab = open_blank_tab()
  var tried = Set<(Int, Bool)>()
  for comic in Edition.all.flat_map(toured_comics) {
    shapes: List<(Int, Bool)> =
      comic.pages.map(page => (Int(page.accident.links.size), page.setup.scene == :bulb))
    if shapes.all(shape => tried.has(shape)) { continue }
    for shape in shapes { tried.add(shape) }
    expect overlong_pages(tab, to_code(comic)) == []
  }

  // The ring never holds more than eight props, or three on the first page.
  for links in 0..=8 { expect tried.has((links, false)) }
  for links in 1..=3 { expect tried.has((links, true)) }
}

test "an old Friday comic's ending leads on to Monday's show, in the newest edition" {
  tab = open_comic("friday.parrot5.unicycle4.jack7.elephant2.cat10.mouse6")
  expect tab.texts(css(".finale h2")) == ["Nothing but Net"]
  tab.click("Play Monday’s show")
  tab.click("Start")
  expect ring_shown(tab) == "In the ring: cat on spot 4, drum on spot 6."
  expect save_of(tab) == "v2.monday"
}

test "each of the four endings can be reached, and the bulb is dark in just one" {
  (code, title, picture, tally) = each(
    (star_code, "A Star Is Born", "The new bulb shines.", "6 rescues and 0 falls into the net."),
    (
      "monday.mop10.jack1.unicycle2.barrel8.goat9.elephant5",
      "A Job Well Done",
      "The new bulb shines.",
      "2 rescues and 4 falls into the net.",
    ),
    (
      "monday.mop10.jack1.unicycle2.barrel8.goat9.mouse3",
      "A Lucky Drop",
      "The new bulb shines.",
      "1 rescue and 5 falls into the net.",
    ),
    (
      "friday.parrot5.unicycle4.jack7.elephant2.cat10.mouse6",
      "Nothing but Net",
      "The bulb is still dark.",
      "0 rescues and 6 falls into the net.",
    ),
  )

  tab = open_comic(code)
  expect tab.texts(css(".finale h2")) == [title] and tab.name_of(css(".finale canvas")) == picture
  expect tab.texts(css(".score"))[0] == tally
}
