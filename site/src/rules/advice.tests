import ./comic { Comic, comic_of }
import ./ring { ring_of }
import ./story { Ending, Show }

test "a prop's targets mind its force, and are in reach with nothing in the way" {
  ring = ring_of([(:mouse, 1), (:drum, 3), (:goat, 4), (:ball, 6), (:jack, 7)])
  nudge = Detail { prop: :goat, spot: 4 }.nudge()
  expect targets(ring, nudge, :goat) == [Detail { prop: :ball, spot: 6 }]
}

test "there's no hint for a prop that can't help" {
  setup = Comic(:monday).setup() else panic("a new comic has a first page")
  expect hint(setup, [:mop]) is none
  expect hint(setup, [:mouse]) is not none
}

// Follows the hints for a whole show.
pub fn hinted_comic(show: Show) -> Comic {
  var comic = Comic(show)
  while comic.setup() is some(setup) and hint(setup, Prop.all) is some(detail) {
    _ = comic.add(detail)
  }

  comic
}

test "following the hints saves him on every page of every show" {
  expect hinted_comic(each(Show.all)).ending() == :star
}
