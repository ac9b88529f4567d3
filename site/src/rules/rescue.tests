import ./props { newest_edition }
import ./ring { ring_of }

fn sneeze(falls_at: Spot, need: Int) -> Stumble {
  Stumble { start: Nudge { force: :fright, from: 1, reach: 2 }, falls_at, need }
}

fn outcome(ring: Ring, stumble: Stumble, spent: [List<Prop>] = []) -> (Verdict, List<Prop>) {
  accident = best_accident(ring, stumble, spent, newest_edition)
  (judge(accident, stumble, spent), accident.chain())
}

test "a bounce saves him only if it gets to where he falls" {
  ring = ring_of([(:goat, 2), (:ball, 5)])
  expect outcome(ring, sneeze(8, 2)) == (:saved, [:goat, :ball])
  expect outcome(ring, sneeze(9, 2)) == (:fizzled, [:goat, :ball])
}

test "a push or a fright never saves him" {
  expect outcome(ring_of([(:goat, 2), (:mouse, 5)]), sneeze(5, 1)) == (:fizzled, [:goat, :mouse])
}

test "a chain that's too short is shown as the nearest miss" {
  expect outcome(ring_of([(:goat, 2), (:ball, 5)]), sneeze(8, 3)) == (:too_short, [:goat, :ball])
}

test "a much longer miss is shown in place of a short one that gets to him" {
  ring = ring_of([(:cat, 3), (:drum, 5), (:goat, 8), (:mop, 10)])
  expect outcome(ring, sneeze(4, 3)) == (:fizzled, [:cat, :drum, :goat, :mop])
}

test "a miss that gets to him beats one that's a prop longer, but not one that's two longer" {
  expect outcome(ring_of([(:cat, 3), (:drum, 5)]), sneeze(4, 3)) == (:too_short, [:cat])
  expect outcome(ring_of([(:cat, 3), (:drum, 5), (:goat, 8)]), sneeze(4, 3))
    == (:fizzled, [:cat, :drum, :goat])
}

test "a repeat is shown in place of any other miss, however long" {
  ring = ring_of([(:cat, 3), (:drum, 5), (:goat, 8), (:mop, 10)])
  expect outcome(ring, sneeze(4, 1), spent: [[:cat]]) == (:repeated, [:cat])
}

test "of two rescues as long, the one that's further left where they first differ is drawn" {
  // The parrot could frighten either, and neither can set the other off.
  stumble = Stumble { start: Nudge { force: :fright, from: 5, reach: 1 }, falls_at: 5, need: 2 }
  expect outcome(ring_of([(:parrot, 5), (:elephant, 7), (:cat, 3)]), stumble)
    == (:saved, [:parrot, :cat])
  expect outcome(ring_of([(:parrot, 5), (:elephant, 3), (:cat, 7)]), stumble)
    == (:saved, [:parrot, :elephant])
}

test "the longest rescue is chosen, unless it has saved him before" {
  ring = ring_of([(:parrot, 2), (:elephant, 3)])
  (long, short): (List<Prop>, List<Prop>) = ([:parrot, :elephant], [:elephant])
  expect outcome(ring, sneeze(5, 1)) == (:saved, long)
  expect outcome(ring, sneeze(5, 1), spent: [long]) == (:saved, short)
  expect outcome(ring, sneeze(5, 1), spent: [long, short]) == (:repeated, long)
}

test "whatever traveled stays where it stopped" {
  stumble = sneeze(8, 2)
  accident =
    best_accident(ring_of([(:goat, 2), (:ball, 5), (:drum, 10)]), stumble, [], newest_edition)
  expect leftovers(accident, stumble) == ring_of([(:goat, 4), (:ball, 8), (:drum, 10)])
}

test "the last prop of a miss sets out only if its bounce gets to him" {
  ring = ring_of([(:goat, 2), (:ball, 5)])
  (short, far) = (sneeze(8, 3), sneeze(9, 2))
  expect leftovers(best_accident(ring, short, [], newest_edition), short)
    == ring_of([(:goat, 4), (:ball, 8)])
  expect leftovers(best_accident(ring, far, [], newest_edition), far)
    == ring_of([(:goat, 4), (:ball, 5)])
}
