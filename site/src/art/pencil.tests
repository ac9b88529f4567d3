import ../rules/comic { Comic, comic_of }
import ../rules/props { Force }
import ../rules/ring { ring_of }
import ../rules/tours { toured_pages }
import ./arrows { trace_of }

fn first_page() -> Setup {
  Comic(:monday).setup() else panic("a new comic has a first page")
}

fn spot_under(point: Point) -> Int { ((point.x - 28.0) / 104.0).round().to_int_clamped() }

fn arrows(marks: [Effect]) -> List<(Force, Int, Int)> {
  marks.filter_map(mark => {
    :arrow(force, arc, _) = mark else return none
    (force, spot_under(arc.from), spot_under(arc.to))
  })
}

fn glowing(marks: [Effect]) -> List<Int> {
  marks.filter_map(mark => if mark is :glow(at, _) { spot_under(at) } else { none })
}

fn ghosts(setup: Setup) -> List<Int> {
  fall_marks(setup).filter_map(mark => if mark is :ghost(it) { spot_under(it.at) } else { none })
}

test "arrows lead from the stumble, to the fall, and to and from the inspected prop" {
  ring = ring_of([(:cat, 4), (:drum, 6), (:parrot, 10)])
  expect arrows(link_marks(first_page(), ring, none)) == [(:fright, 2, 4), (:bounce, 4, 6)]
  expect arrows(link_marks(first_page(), ring, :parrot))
    == [(:fright, 2, 4), (:bounce, 4, 6), (:fright, 6, 10)]
}

test "the spots in reach glow, and a push's glow stops at the first prop" {
  ring = ring_of([(:cat, 4), (:goat, 5)])
  expect glowing(reach_marks(first_page(), ring, none)) == [1, 2, 3, 4]
  expect glowing(reach_marks(first_page(), ring, :goat)) == [4, 6, 7, 8]
}

test "he's penciled in over the spot where he'll fall" {
  expect ghosts(first_page()) == [6]
  for page in toured_pages() { expect ghosts(page.setup) == [page.setup.stumble.falls_at] }
}

test "an accident's trace has an arrow for each link, and one up to him only if he's saved" {
  comic = comic_of(:monday, [(:elephant, 7), (:mop, 1)])
  expect arrows(trace_of(comic.pages[0]))
    == [(:fright, 2, 4), (:bounce, 4, 6), (:fright, 6, 7), (:bounce, 7, 6)]
  expect arrows(trace_of(comic.pages[1])) == [(:fright, 4, 5), (:bounce, 5, 6), (:fright, 6, 7)]
}
