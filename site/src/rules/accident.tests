import ./props { Force, newest_edition }
import ./ring { ring_of }

const sneeze = Nudge { force: :fright, from: 1, reach: 2 }

fn chains(ring: Ring, edition: Edition = newest_edition) -> List<List<Prop>> {
  every_accident(ring, sneeze, edition).map(accident => accident.chain())
}

test "with nothing in earshot, a sneeze is only a sneeze" {
  expect chains(Ring.empty()) == [[]]
  expect chains(ring_of([(:goat, 4)])) == [[]]
}

test "a prop ignores a force that isn't on its card" { expect chains(ring_of([(:mop, 2)])) == [[]] }

test "each prop sets off the next" {
  ring = ring_of([(:goat, 2), (:mop, 5), (:jack, 7)])
  expect chains(ring) == [[], [:goat], [:goat, :mop], [:goat, :mop, :jack]]
}

test "props that could set each other off take one turn each" {
  ring = ring_of([(:mouse, 2), (:parrot, 3)])
  expect chains(ring) == [[], [:mouse], [:parrot], [:mouse, :parrot], [:parrot, :mouse]]
}

test "a prop that has landed in the way stops a later push" {
  // The cat comes down on spot 4, between the barrel and the unicycle.
  ring = ring_of([(:unicycle, 1), (:cat, 3), (:barrel, 5), (:jack, 8)])
  expect chains(ring, edition: :first) == [[], [:cat], [:cat, :barrel], [:cat, :barrel, :jack]]
  expect chains(ring) == [[], [:cat], [:cat, :unicycle], [:cat, :barrel], [:cat, :barrel, :jack]]
}

test "a prop's bounce sets off the unicycle, except in the first edition" {
  ring = ring_of([(:elephant, 3), (:unicycle, 5), (:jack, 7)])
  expect chains(ring, edition: :first) == [[], [:elephant]]
  expect chains(ring, edition: :second)
    == [[], [:elephant], [:elephant, :unicycle], [:elephant, :unicycle, :jack]]
}

test "which of his own slips set off the unicycle" {
  ring = ring_of([(:unicycle, 2)])
  causes = Edition.all.map(edition => {
    Force.all.filter(force => every_accident(ring, Nudge { ..sneeze, force }, edition).size > 1)
  })

  expect causes == [[:push], [:push, :bounce]]
}
