pub fn ring_of(placed: [(Prop, Spot)]) -> Ring {
  Ring.of(placed.map(((prop, spot)) => Detail { prop, spot }))
}

fn stop_of(prop: Prop, toward: Spot, placed: [(Prop, Spot)]) -> Spot? {
  ring_of(placed).after_acting(prop, toward).spots.get(prop)
}

test "a ring has room only for a new prop on a free spot" {
  ring = ring_of([(:goat, 3)])
  expect ring.has_room_for(Detail { prop: :mop, spot: 4 })
  expect not ring.has_room_for(Detail { prop: :mop, spot: 3 })
  expect not ring.has_room_for(Detail { prop: :goat, spot: 4 })
}

test "details are listed from left to right" {
  ring = ring_of([(:goat, 9), (:cat, 2), (:mop, 5)])
  expect ring.details().map(detail => detail.prop) == [:cat, :mop, :goat]
  expect ring.prop_at(5) == :mop and ring.prop_at(6) is none
}

test "a nudge goes as far as its reach on both sides, and no further" (force: Force) {
  nudge = Nudge { force, from: 5, reach: 2 }
  reached = [2, 3, 7, 8].map(spot => Ring.empty().carries(nudge, spot, none))
  expect reached == [false, true, true, false]
}

test "only a push is stopped by a prop in the way" (force: Force) {
  ring = ring_of([(:goat, 2), (:drum, 3), (:mop, 4)])
  nudge = Nudge { force, from: 2, reach: 3 }
  expect ring.carries(nudge, 3, :goat)
  expect ring.carries(nudge, 4, :goat) == (force != :push)
}

test "a push from the wire is stopped by a prop right underneath" {
  ring = ring_of([(:drum, 3), (:mop, 4)])
  nudge = Nudge { force: :push, from: 3, reach: 3 }
  expect ring.carries(nudge, 3, none) and not ring.carries(nudge, 4, none)
}

test "a prop that travels stops on the nearest free spot" {
  expect stop_of(:goat, 5, [(:goat, 2), (:mop, 5)]) == 4
  expect stop_of(:goat, 5, [(:goat, 8), (:mop, 5)]) == 6
  expect stop_of(:goat, 5, [(:goat, 4), (:mop, 5)]) == 4
  expect stop_of(:cat, 5, [(:cat, 3), (:drum, 4), (:mop, 5)]) == 6
  expect stop_of(:cat, 5, [(:cat, 3), (:drum, 4), (:mop, 5), (:goat, 6)]) == 3
  expect stop_of(:ball, 10, [(:ball, 7)]) == 10
}

test "a prop that doesn't travel stays put" {
  expect stop_of(:mop, 5, [(:mop, 3), (:goat, 5)]) == 3
}

test "the free spot near a taken one is the nearest, and the left of two that are as near" {
  ring = ring_of([(:goat, 1), (:mop, 4), (:cat, 5), (:drum, 8), (:ball, 10)])
  expect [3, 1, 4, 5, 8, 10].map(spot => ring.free_spot_near(spot)) == [3, 2, 3, 6, 7, 9]
}
