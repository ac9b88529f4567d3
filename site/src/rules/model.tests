// A slow model of the rules, written from the README. It plays props in every order on a plain row
// of spots, and shares only the tables of props, scenes and nights with the real rules.
import random
import ./accident { Accident, every_accident }
import ./comic { Comic }
import ./props { Edition, Force, Prop }
import ./rescue { Stumble, Verdict, best_accident, judge, leftovers }
import ./ring { Detail, Nudge, Ring }
import ./story { Scene, Show }
import ./tours { tour }

type Row = List<Prop?>

data Outcome { chain: List<Prop>, verdict: Verdict, row: Row }

fn move(edit row: Row, from: Int, toward: Int) {
  if row[from]?.travels != true { return }
  near_side = if from < toward { -1 } else { 1 }
  for gap in 0..10 {
    for spot in [toward + near_side * gap, toward - near_side * gap] {
      if 1 <= spot <= 10 and (spot == from or row[spot] is none) { return row.swap(from, spot) }
    }
  }
}

fn minds(prop: Prop, force: Force, edition: Edition) -> Bool {
  if prop != :unicycle { return prop.temper.forces.has(force) }
  force == :push or (force == :bounce and edition == :second)
}

// Returns none if the props can't be set off in this order.
fn play(
  take row: Row,
  chain: [Prop],
  stumble: Stumble,
  spent: [List<Prop>],
  edition: Edition,
) -> Outcome? {
  var force = stumble.start.force, from: Int = stumble.start.from, reach = stumble.start.reach
  for turn, prop in chain {
    at = try row.find(some(prop))
    if (at - from).abs() > reach or not minds(prop, force, edition) { return none }

    // The prop that's hit is in this stretch, and so is the one that pushes it.
    in_stretch = row[min(from, at)..max(from, at) + 1].count(spot => spot is not none)
    if force == :push and in_stretch > min(turn + 1, 2) { return none }
    if turn > 0 { move(edit row, from, at) }
    (force, from, reach) = (prop.gives, at, prop.reach)
  }

  if chain.is_empty() or force != :bounce or (from - stumble.falls_at).abs() > reach {
    return Outcome { chain, verdict: :fizzled, row }
  }

  move(edit row, from, stumble.falls_at)
  if chain.size < stumble.need { return Outcome { chain, verdict: :too_short, row } }
  Outcome { chain, verdict: if spent.any(it => it == chain) { :repeated } else { :saved }, row }
}

fn orders(props: [Prop]) -> List<List<Prop>> {
  var all: List<List<Prop>> = [[]]
  for first in props {
    for rest in orders(props.filter(prop => prop != first)) { all.push([first] + rest) }
  }

  all
}

fn outcomes(row: Row, stumble: Stumble, spent: [List<Prop>], edition: Edition) -> List<Outcome> {
  orders(row.filter_map(spot => spot))
    .filter_map(order => play(row, order, stumble, spent, edition))
}

// A rescue is drawn before a repeat, and a repeat before any other miss.
fn finalists(all: [Outcome]) -> List<Outcome> {
  for verdict in [Verdict.saved, :repeated] {
    kind = all.filter(it => it.verdict == verdict)
    if not kind.is_empty() { return longest(kind) }
  }

  fizzles = longest(all.filter(it => it.verdict == :fizzled))
  shorts = longest(all.filter(it => it.verdict == :too_short))
  if shorts.is_empty() or fizzles[0].chain.size >= shorts[0].chain.size + 2 {
    fizzles
  } else {
    shorts
  }
}

fn longest(all: [Outcome]) -> List<Outcome> {
  all.filter(it => all.all(other => other.chain.size <= it.chain.size))
}

fn leftmost(tied: [Outcome], row: Row) -> Outcome {
  tied.sorted_by(it => it.chain.map(prop => row.find(some(prop)) else panic("it's in the row")))[0]
}

fn row_of(details: [Detail]) -> Row {
  var row: Row = List.filled(11, none)
  for detail in details { row[detail.spot] = detail.prop }
  row
}

fn real_outcome(accident: Accident, stumble: Stumble, spent: [List<Prop>]) -> Outcome {
  Outcome {
    chain: accident.chain(),
    verdict: judge(accident, stumble, spent),
    row: row_of(leftovers(accident, stumble).details()),
  }
}

test "the search agrees with trying every order of the props, and draws the same one" {
  set_time_limit(120s)
  edition = each(Edition.all)
  var rng = random.new(1), rescues = 0, drawn = List<Verdict>(), tied = List<Verdict>()
  for _ in 0..10_000 {
    ring = Ring.of(List.filled_by(7, _ => Detail {
      prop: Prop.all[rng.below(12)],
      spot: 1 + rng.below(10),
    }))

    start = Nudge { force: Force.all[rng.below(3)], from: 1 + rng.below(10), reach: 3 }
    stumble = Stumble { start, falls_at: 1 + rng.below(10), need: 1 + rng.below(3) }
    row = row_of(ring.details())

    // A spent chain only matters if it could happen again.
    spent = outcomes(row, stumble, [], edition).map(it => it.chain).filter(_ => rng.below(3) == 0)
    expected = outcomes(row, stumble, spent, edition)
    found =
      every_accident(ring, start, edition).map(accident => real_outcome(accident, stumble, spent))
    expect found.size == expected.size and expected.all(it => found.has(it))

    best = finalists(expected)
    expect real_outcome(best_accident(ring, stumble, spent, edition), stumble, spent)
      == leftmost(best, row)
    rescues += expected.count(it => it.verdict == :saved)
    drawn.push(best[0].verdict)
    if best.size > 1 { tied.push(best[0].verdict) }
  }

  // Agreeing that nothing ever works, or that nothing ever ties, would show nothing.
  expect rescues > 200
  for verdict in Verdict.all {
    expect drawn.count(it => it == verdict) > 100 and tied.count(it => it == verdict) > 10
  }
}

test "whole comics agree with the model, page by page" {
  set_time_limit(120s)
  (show, edition) = (each(Show.all), each(Edition.all))
  for comic in tour(show, edition) {
    var row = row_of(show.clutter), spent = List<List<Prop>>(), is_after_net = false
    for i, page in comic.pages {
      scene = Scene.all.filter(it => it.page == i + 1 and it.is_after_net == is_after_net)[0]
      start = Nudge { force: scene.slip.force, from: scene.starts_at, reach: scene.reach }
      stumble = Stumble { start, falls_at: scene.falls_at, need: 2 + spent.size }
      row[page.detail.spot] = page.detail.prop
      expected = leftmost(finalists(outcomes(row, stumble, spent, edition)), row)

      expect page.setup.scene == scene and row_of(page.accident.earlier.details()) == row
      expect page.accident.chain() == expected.chain and page.verdict == expected.verdict
      expect row_of(page.leftovers.details()) == expected.row

      (row, is_after_net) = (expected.row, expected.verdict != :saved)
      if not is_after_net { spent.push(expected.chain) }
    }

    expect comic.pages.size == 6 and comic.rescues() == spent
  }
}
