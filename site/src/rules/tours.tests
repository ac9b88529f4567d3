// Plays the same comics on every run, for tests that need every scene and every kind of outcome.
// Random play seldom saves him twice running, and so seldom gets to the grander scenes.
import ./comic { Comic, Page, Setup }
import ./props { Edition, Prop }
import ./ring { Detail }
import ./story { Show }

// Lists the page that each detail would lead to, in an order that the tables' own doesn't affect.
pub fn every_page(setup: Setup) -> List<Page> {
  var pages = List<Page>()
  for prop in Prop.all.sorted_by(it => it.name) {
    for spot in 1..=10 {
      if setup.page_with(Detail { prop, spot }) is some(page) { pages.push(page) }
    }
  }

  pages
}

// Each of a route's six bits says whether to save him on that page, if there's the choice.
fn comic_along(show: Show, edition: Edition, route: Int) -> Comic {
  var comic = Comic(show, edition: edition)
  while comic.setup() is some(setup) {
    should_save = (route >> comic.pages.size) % 2 == 1
    pages = every_page(setup)
    fitting = pages.filter(page => page.is_saved() == should_save)
    choices = if fitting.is_empty() { pages } else { fitting }
    detail = choices[(route * 37 + comic.pages.size * 11) % choices.size].detail
    if not comic.add(detail) { panic("a detail that makes a page can be added") }
  }

  comic
}

// Returns a finished comic for each of the 64 ways to be saved or not on six pages.
pub fn tour(show: Show, edition: Edition) -> List<Comic> {
  List.filled_by(64, route => comic_along(show, edition, route))
}

pub fn toured_comics(edition: Edition) -> List<Comic> {
  Show.all.flat_map(show => tour(show, edition))
}

pub fn toured_pages() -> List<Page> {
  Edition.all.flat_map(toured_comics).flat_map(comic => comic.pages)
}

test "each edition's tours have every scene both won and lost, every verdict and every prop" {
  pages = toured_comics(each(Edition.all)).flat_map(comic => comic.pages)
  expect Set.of(pages.map(page => (page.setup.scene, page.is_saved()))).size == 22
  expect Set.of(pages.map(page => page.verdict)).size == 4
  expect Set.of(pages.flat_map(page => page.accident.chain())).size == 12
}
