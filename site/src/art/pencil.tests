import ../rules/accident { every_accident }
import ../rules/comic { Comic, comic_of }
import ../rules/props { Edition, Force }
import ../rules/ring { ring_of }
import ../rules/tours { toured_pages }
import ./arrows { trace_of }

fn first_page() -> Setup {
  Comic(:monday).setup() else panic("a new comic has a first page")
}

fn spot_under(point: Point) -> Int { ((point.x - 28.0) / 104.0).round().to_int_clamped() }

fn arrows(marks: [Effect]) -> List<(Force, Int, Int)> {
  marks.filter_map(mark => {
    :arrow(force, arc, _) = mark else return none
    (force, spot_under(arc.from), spot_under(arc.to))
  })
}

fn glowing(marks: [Effect]) -> List<Int> {
  marks.filter_map(mark => if mark is :glow(at, _) { spot_under(at) } else { none })
}

fn ghosts(setup: Setup) -> List<Int> {
  fall_marks(setup).filter_map(mark => if mark is :ghost(it) { spot_under(it.at) } else { none })
}

test "arrows lead from the stumble, to the fall, and to and from the inspected prop" {
  ring = ring_of([(:cat, 4), (:drum, 6), (:parrot, 10)])
  expect arrows(link_marks(first_page(), ring, none)) == [(:fright, 2, 4), (:bounce, 4, 6)]
  expect arrows(link_marks(first_page(), ring, :parrot))
    == [(:fright, 2, 4), (:bounce, 4, 6), (:fright, 6, 10)]
}

test "the spots in reach glow, and a push's glow stops at the first prop" {
  ring = ring_of([(:cat, 4), (:goat, 5)])
  expect glowing(reach_marks(first_page(), ring, none)) == [1, 2, 3, 4]
  expect glowing(reach_marks(first_page(), ring, :goat)) == [4, 6, 7, 8]
}

test "he's penciled in over the spot where he'll fall" {
  expect ghosts(first_page()) == [6]
  for page in toured_pages() { expect ghosts(page.setup) == [page.setup.stumble.falls_at] }
}

test "an accident's trace has an arrow for each link, and one up to him only if he's saved" {
  comic = comic_of(:monday, [(:elephant, 7), (:mop, 1)])
  expect arrows(trace_of(comic.pages[0], it => it.spot))
    == [(:fright, 2, 4), (:bounce, 4, 6), (:fright, 6, 7), (:bounce, 7, 6)]
  expect arrows(trace_of(comic.pages[1], it => it.spot))
    == [(:fright, 4, 5), (:bounce, 5, 6), (:fright, 6, 7)]
}

test "in every scene, a trace numbers the links in order, and leads to where he falls" {
  for page in toured_pages() {
    var expected = List<(Force, Int, Int)>(), labels = List<Text>()
    var force = page.setup.scene.slip.force, from: Int = page.setup.scene.starts_at
    for i, link in page.accident.links {
      expected.push((force, from, link.detail.spot))
      labels.push("{i + 1}")
      (force, from) = (link.detail.prop.gives, link.detail.spot)
    }

    if page.is_saved() {
      expected.push((:bounce, from, page.setup.scene.falls_at))
      labels.push("")
    }

    trace = trace_of(page, it => it.spot)
    expect arrows(trace) == expected
    expect trace.filter_map(mark => if mark is :arrow(_, _, label) { some(label) } else { none })
      == labels
  }
}

test "while planning, arrows show just the props that could start a chain or end one" {
  for page in toured_pages() {
    (scene, ring) = (page.setup.scene, page.accident.earlier)
    firsts =
      every_accident(ring, page.accident.start, page.setup.edition).filter(it => it.links.size == 1)
    lasts = ring.details()
      .filter(it => it.prop.gives == :bounce and (it.spot - scene.falls_at).abs() <= it.prop.reach)
    starts: List<(Force, Int, Int)> =
      firsts.map(it => (scene.slip.force, Int(scene.starts_at), Int(it.links[0].detail.spot)))
    ends: List<(Force, Int, Int)> =
      lasts.map(it => (Force.bounce, Int(it.spot), Int(scene.falls_at)))
    expect arrows(link_marks(page.setup, ring, none)) == starts + ends
  }
}

test "a bounce has an arrow to the unicycle, except in the first edition" {
  ring = ring_of([(:elephant, 3), (:unicycle, 5), (:jack, 7)])
  drawn = Edition.all.map(edition => {
    setup = Comic(:thursday, edition: edition).setup_at(0)
    arrows(link_marks(setup, ring, :unicycle)).filter(((_, from, to)) => from == 5 or to == 5)
  })

  expect drawn == [[(:push, 5, 7)], [(:bounce, 3, 5), (:push, 5, 7), (:bounce, 7, 5)]]
}
