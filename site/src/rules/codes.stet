// Writes a comic as a short code, such as "v2.monday.goat1.ball7", for storage and for links. A
// code holds only the edition and the reader's choices, and the pages are worked out afresh, so it
// can't forge a rescue.
import ./comic { Comic, Page }
import ./props { Edition, Prop }
import ./ring { Detail, Spot }
import ./story { Show }

// The mark comes first, so that a link that's cut short can't turn into an older edition's comic.
table mark(edition: Edition) -> Str {
  :first  => ""
  :second => "v2."
}

pub fn to_code(comic: Comic) -> Text {
  claim result.starts_with("v2.") == (comic.edition == :second)

  mark(comic.edition)
    + comic.show.name
    + comic.details().map(detail => ".{detail.prop.name}{detail.spot}").join("")
}

// Returns none unless all of the code makes sense.
pub fn from_code(code: Str) -> Comic? {
  claim terminates
  claim never panics
  claim if result is some(comic) { (comic.edition == :second) == code.starts_with("v2.") }

  // No bounce finds its way to the unicycle in a comic that was kept before it could.
  claim if result is some(comic) and not code.starts_with("v2.") {
    every page in comic.pages { only_pushes_unicycle(page) }
  }

  edition = try Edition.all.last_where(it => code.starts_with(mark(it)))
  parts = (try code.strip_prefix(mark(edition))).split('.').list()
  var comic = Comic(try Show.from_name(try parts.first()), edition: edition)
  for part in parts[1..] {
    if not comic.add(try parse_detail(part)) { return none }
  }

  prove every page in comic.pages { edition != :first or only_pushes_unicycle(page) } by {
    keeps_the_old_unicycle(page)
  }

  comic
}

spec fn only_pushes_unicycle(page: Page) -> Bool {
  chain = page.accident.chain()
  every i, prop in chain {
    force = if i == 0 { page.setup.scene.slip.force } else { chain[i - 1].gives }
    prop != :unicycle or force == :push
  }
}

proof fn keeps_the_old_unicycle(page: Page) {
  claim if page.setup.edition == :first { only_pushes_unicycle(page) }
}

fn parse_detail(text: Str) -> Detail? {
  for prop in Prop.all {
    if text.strip_prefix(prop.name)?.parse_digits(10) is some(number) {
      return Detail { prop, spot: try Spot.of(number) }
    }
  }

  none
}
