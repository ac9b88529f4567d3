import ./ring { ring_of }

test "a prop's targets mind its force, and are in reach with nothing in the way" {
  ring = ring_of([(:mouse, 1), (:drum, 3), (:goat, 4), (:ball, 6), (:jack, 7)])
  nudge = Detail { prop: :goat, spot: 4 }.nudge()
  expect targets(ring, nudge, :goat, each(Edition.all)) == [Detail { prop: :ball, spot: 6 }]
}
