import random
import ../art/shots { earlier_shot }
import ../rules/comic { Comic, comic_of }
import ../rules/props { Edition }
import ../rules/ring { Detail }
import ../rules/story { Show }
import ../rules/tours { toured_pages }

pub fn random_pages(show: Show, edition: Edition, seed: u32) -> List<Page> {
  var comic = Comic(show, edition: edition), rng = random.new(seed)
  while comic.setup() is not none {
    _ = comic.add(Detail { prop: Prop.all[rng.below(12)], spot: 1 + rng.below(10) })
  }

  comic.pages
}

pub fn places(shot: Shot) -> List<(F64, F64, Int)> {
  shot.figures.map(figure => (figure.at.x, figure.at.y, Int(figure.prop))).sorted()
}

fn x_of(spot: Int) -> F64 { 28.0 + 104.0 * F64(spot) }

pub fn places_of(details: [Detail]) -> List<(F64, F64, Int)> {
  details.map(detail => (x_of(detail.spot), 572.0, Int(detail.prop)))
}

test "a film begins with the earlier panel, and ends with the leftovers" (
  show: Show,
  edition: Edition,
  seed: u32,
) {
  for page in random_pages(show, edition, seed) {
    expect places(frame(page, 0)) == places_of(page.accident.earlier.details())
    end = frame(page, last_moment(page))
    expect places(end) == places_of(page.leftovers.details())
    expect end.is_on_wire == page.is_saved()
    expect if page.is_saved() { end.clown.at.y < wire_y + 10.0 } else { end.clown.at.y > net_y }
  }
}

test "nothing moves before it's set off, and nothing jumps between frames" (
  show: Show,
  edition: Edition,
  seed: u32,
) {
  for page in random_pages(show, edition, seed) {
    var before = frame(page, 0)
    for step in 1..=(page.accident.links.size + 3) * 25 {
      after = frame(page, F64(step) / 25.0)
      expect (after.clown.at.x - before.clown.at.x).hypot(after.clown.at.y - before.clown.at.y)
        < 50.0
      for i, figure in after.figures {
        moved = (figure.at.x - before.figures[i].at.x).hypot(figure.at.y - before.figures[i].at.y)
        expect moved < 90.0
        turn = page.accident.chain().find(figure.prop)
        expect moved == 0.0 or (turn is some(index) and step >= (index + 1) * 25)
      }

      before = after
    }
  }
}

test "in every scene, he's drawn starting and falling where the search has him" {
  for page in toured_pages() {
    (start, fall) = (x_of(page.setup.stumble.start.from), x_of(page.setup.stumble.falls_at))
    expect earlier_shot(page.setup, page.accident.earlier, 0).clown.at.x == start
    expect frame(page, 0).clown.at.x == start
    expect frame(page, falling_beat(page) + impact).clown.at.x == fall
    expect frame(page, last_moment(page)).clown.at.x == fall
  }
}

test "each prop is drawn hitting the next, and the last meets him only in a rescue" {
  for page in toured_pages() {
    links = page.accident.links
    for i, turn in turns(page) {
      expect turn.detail == links[i].detail
      if links.get(i + 1) is some(next) {
        expect (turn.strike.x - x_of(next.detail.spot)).abs() < 52.0
      } else {
        feet = frame(page, F64(i + 1) + impact).clown.at
        expect (turn.strike.x.is_near(feet.x, 1) and turn.strike.y.is_near(feet.y, 1))
          == page.is_saved()
      }
    }
  }
}

test "what's drawn flying off him is the scene's own slip" {
  for page in toured_pages() {
    drawn = frame(page, 0.4).effects.filter_map(effect => match effect {
      :noise(_, _) => some("noise")
      :hat(_, _) => some("hat")
      :shoe(_, _) => some("shoe")
      :tape(_) => some("tape")
      else => none
    })

    expect drawn == [page.setup.scene.slip.name]
  }
}

pub fn words_in(shot: Shot) -> List<Text> {
  shot.effects.filter_map(effect => if effect is :word(text, _, _, _) { some(text) } else { none })
}

test "his slip is drawn hitting the first prop" {
  for page in toured_pages() {
    first = page.accident.links.first() else continue
    shot = frame(page, impact)
    if page.setup.scene.slip == :noise {
      prop = on_floor(first.detail.spot).raised(78)
      expect shot.effects.any(
        it => it is :noise(at, radius) and radius >= (prop.x - at.x).hypot(prop.y - at.y)
      )
    } else {
      expect shot.marks.any(
        it => it is :bang(at, _) and (at.x - x_of(first.detail.spot)).abs() < 52.0
      )
    }
  }
}

test "each prop has a cry of its own, in its own beat" {
  expect Set.of(Prop.all.map(cry)).size == Prop.all.size
  page = comic_of(:monday, [(:elephant, 7)]).pages[0]
  expect [0.5, 1.5, 2.5, 3.5].map(time => words_in(frame(page, time)))
    == [["ACHOO!"], ["MEOW!"], ["BOOM!"], ["SPLOOSH!"]]
}

test "a film ends with a cheer only after a rescue" {
  for page in toured_pages() {
    end = frame(page, last_moment(page))
    expect words_in(end) == [if page.is_saved() { "TA-DAA!" } else { "FLUMP!" }]
    expect end.is_cheering == page.is_saved()
  }
}

test "the last frame shows faintly where a prop began, if it has moved" {
  // The mouse runs from 2 to 3, the cat comes down on 5, and the drum is never touched.
  page = comic_of(:monday, [(:mouse, 2)]).pages[0]
  echoes = frame(page, last_moment(page)).marks
    .filter_map(mark => if mark is :echo(it) { some((it.prop, it.at.x)) } else { none })
  expect echoes == [(:mouse, x_of(2)), (:cat, x_of(4))]
}

test "the last frame has no faint copy on a spot that another prop has taken" {
  // The goat runs from 3 to 5, the unicycle from 6 to 7, and the ball comes down from 8 on 6.
  page = comic_of(:friday, [(:unicycle, 6)]).pages[0]
  echoes = frame(page, last_moment(page)).marks
    .filter_map(mark => if mark is :echo(it) { some((it.prop, it.at.x, it.at.y)) } else { none })
  expect echoes == [(:goat, x_of(3), 572.0), (:ball, x_of(8), 572.0)]
}

test "in the last frame, each link's prop is drawn once where it began, unless another is there" {
  for page in toured_pages() {
    end = frame(page, last_moment(page))
    echoes = end.marks.filter_map(mark => if mark is :echo(it) { some(it) } else { none })
    drawn = (end.figures + echoes).map(figure => (figure.prop, figure.at.x))
    for link in page.accident.links {
      shown = page.leftovers.prop_at(link.detail.spot) else link.detail.prop
      x = x_of(link.detail.spot)
      expect drawn.filter(it => it.1 == x) == [(shown, x)]
    }
  }
}

// The drawings are about this tall.
table height_of(prop: Prop) -> F64 {
  :mouse or :drum or :ball or :barrel => 60.0
  else                                => 95.0
}

// An arrow's end is at a thing if it's on it, or just above it or below.
fn is_at(end: Point, feet: Point, height: F64) -> Bool {
  (end.x - feet.x).abs() < 40.0 and feet.y - height - 70.0 < end.y < feet.y + 25.0
}

fn drawn_at(end: Point, shot: Shot) -> List<Text> {
  var names = List<Text>()
  if shot.is_on_wire and is_at(end, shot.clown.at, 138) { names.push("him") }
  for it in shot.figures {
    if is_at(end, it.at, height_of(it.prop)) { names.push(it.prop.name) }
  }

  for mark in shot.marks {
    if mark is :ghost(it) and is_at(end, it.at, 138) { names.push("faint him") }
    if mark is :echo(it) and is_at(end, it.at, height_of(it.prop)) {
      names.push("faint {it.prop.name}")
    }
  }

  names
}

// Gives each arrow of the last frame, with its number and what's at its two ends.
fn joins(page: Page) -> List<(Text, List<Text>, List<Text>)> {
  shot = frame(page, last_moment(page))
  shot.effects.filter_map(effect => {
    :arrow(_, arc, label) = effect else return none
    (label, drawn_at(arc.from, shot), drawn_at(arc.to, shot))
  })
}

test "the arrows go by way of the unicycle, and not of the ball that came down on its spot" {
  // The goat runs from 3 to 5, the unicycle from 6 to 7, and the ball comes down from 8 on 6.
  expect joins(comic_of(:friday, [(:unicycle, 6)]).pages[0]) == [
    ("1", ["faint him"], ["faint goat"]),
    ("2", ["faint goat"], ["unicycle"]),
    ("3", ["unicycle"], ["faint ball"]),
    ("", ["faint ball"], ["him"]),
  ]
}

// The captions name the props of the chain, in order, as words.tests checks.
fn expect_true_arrows(page: Page) {
  names = ["him"] + page.accident.chain().map(prop => Text(prop.name)) + ["him"]
  arrows = joins(page)
  expect arrows.size == page.accident.links.size + Int(page.is_saved())
  for i, (label, from, to) in arrows {
    expect label == if i < page.accident.links.size { "{i + 1}" } else { "" }
    expect [from, to].map(found => found.map(it => it.replace("faint ", "")))
      == [[names[i]], [names[i + 1]]]

    // Each arrow sets out from the very drawing that the one before came to.
    expect i == 0 or from == arrows[i - 1].2
    if page.accident.links.get(i) is some(link) {
      expect to[0].starts_with("faint") == page.leftovers.is_free(link.detail.spot)
    }
  }
}

test "in every scene, each arrow joins what its caption names, and is at nothing else" {
  for page in toured_pages() { expect_true_arrows(page) }
}

test "in any comic, each arrow joins what its caption names" (
  show: Show,
  edition: Edition,
  seed: u32,
) {
  for page in random_pages(show, edition, seed) { expect_true_arrows(page) }
}
