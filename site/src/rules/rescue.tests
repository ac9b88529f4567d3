import random
import ./props { Force }
import ./ring { ring_of }

fn sneeze(falls_at: Spot, need: Int) -> Stumble {
  Stumble { start: Nudge { force: :fright, from: 1, reach: 2 }, falls_at, need }
}

fn outcome(ring: Ring, stumble: Stumble, spent: [List<Prop>] = []) -> (Verdict, List<Prop>) {
  accident = best_accident(ring, stumble, spent)
  (judge(accident, stumble, spent), accident.chain())
}

test "a bounce saves him only if it gets to where he falls" {
  ring = ring_of([(:goat, 2), (:ball, 5)])
  expect outcome(ring, sneeze(8, 2)) == (:saved, [:goat, :ball])
  expect outcome(ring, sneeze(9, 2)) == (:fizzled, [:goat, :ball])
}

test "a push or a fright never saves him" {
  expect outcome(ring_of([(:goat, 2), (:mouse, 5)]), sneeze(5, 1)) == (:fizzled, [:goat, :mouse])
}

test "a chain that's too short is shown as the nearest miss" {
  expect outcome(ring_of([(:goat, 2), (:ball, 5)]), sneeze(8, 3)) == (:too_short, [:goat, :ball])
}

test "a much longer miss is shown in place of a short one that gets to him" {
  ring = ring_of([(:cat, 3), (:drum, 5), (:goat, 8), (:mop, 10)])
  expect outcome(ring, sneeze(4, 3)) == (:fizzled, [:cat, :drum, :goat, :mop])
}

test "the longest rescue is chosen, unless it has saved him before" {
  ring = ring_of([(:parrot, 2), (:elephant, 3)])
  (long, short): (List<Prop>, List<Prop>) = ([:parrot, :elephant], [:elephant])
  expect outcome(ring, sneeze(5, 1)) == (:saved, long)
  expect outcome(ring, sneeze(5, 1), spent: [long]) == (:saved, short)
  expect outcome(ring, sneeze(5, 1), spent: [long, short]) == (:repeated, long)
}

test "whatever traveled stays where it stopped" {
  stumble = sneeze(8, 2)
  accident = best_accident(ring_of([(:goat, 2), (:ball, 5), (:drum, 10)]), stumble, [])
  expect leftovers(accident, stumble) == ring_of([(:goat, 4), (:ball, 8), (:drum, 10)])
}

// The rest of this file is a slow model of the rules, written from the README. It tries every order
// of the props on a plain row of spots, and shares only the table of props with the real search.
type Row = List<Prop?>

fn orders(props: [Prop]) -> List<List<Prop>> {
  var all: List<List<Prop>> = [[]]
  for first in props {
    for rest in orders(props.filter(prop => prop != first)) { all.push([first] + rest) }
  }

  all
}

fn model_move(edit row: Row, from: Int, toward: Int) {
  if row[from]?.travels != true { return }
  near_side = if from < toward { -1 } else { 1 }
  for gap in 0..10 {
    for spot in [toward + near_side * gap, toward - near_side * gap] {
      if 1 <= spot <= 10 and (spot == from or row[spot] is none) { return row.swap(from, spot) }
    }
  }
}

// Returns the row afterward, if setting the props off in this order saves him.
fn model_rescue(take row: Row, order: [Prop], stumble: Stumble) -> Row? {
  var force = stumble.start.force, from: Int = stumble.start.from, reach = stumble.start.reach
  for turn, prop in order {
    at = try row.find(some(prop))
    if (at - from).abs() > reach or not prop.temper.forces.has(force) { return none }

    // The prop that's hit is in this stretch, and so is the one that pushes it.
    in_stretch = row[min(from, at)..max(from, at) + 1].count(spot => spot is not none)
    if force == :push and in_stretch > min(turn + 1, 2) { return none }
    if turn > 0 { model_move(edit row, from, at) }
    (force, from, reach) = (prop.gives, at, prop.reach)
  }

  is_long_enough = order.size >= max(stumble.need, 1)
  if not is_long_enough or force != :bounce or (from - stumble.falls_at).abs() > reach {
    return none
  }

  model_move(edit row, from, stumble.falls_at)
  row
}

fn row_of(ring: Ring) -> Row {
  var row: Row = List.filled(11, none)
  for prop, spot in ring.spots { row[spot] = prop }
  row
}

test "the search agrees with trying every order of the props" {
  var rng = random.new(1), rescues = 0
  for _ in 0..1000 {
    ring = Ring.of(List.filled_by(7, _ => Detail {
      prop: Prop.all[rng.below(12)],
      spot: 1 + rng.below(10),
    }))

    start = Nudge { force: Force.all[rng.below(3)], from: 1 + rng.below(10), reach: 3 }
    stumble = Stumble { start, falls_at: 1 + rng.below(10), need: 1 + rng.below(3) }
    working = orders(ring.spots.keys())
      .filter(order => model_rescue(row_of(ring), order, stumble) is not none)

    found = every_accident(ring, start).filter(accident => judge(accident, stumble, []) == :saved)
    expect found.size == working.size
    for accident in found {
      expect model_rescue(row_of(ring), accident.chain(), stumble)
        == row_of(leftovers(accident, stumble))
    }

    rescues += found.size
  }

  // Agreeing that nothing ever works would show nothing.
  expect rescues > 200
}
