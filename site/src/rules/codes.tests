import ./comic { comic_of }

test "a code has the show and each detail" {
  expect to_code(comic_of(:friday, [(:balloon, 10), (:mop, 1)])) == "v2.friday.balloon10.mop1"
  expect to_code(Comic(:monday)) == "v2.monday"
}

test "the same choices are one comic with the second edition's mark, and another without it" {
  details = [Detail { prop: :unicycle, spot: 5 }]
  (older, newer) = (Comic.of(:thursday, details, :first), Comic.of(:thursday, details, :second))
  expect to_code(older) == "thursday.unicycle5" and to_code(newer) == "v2.thursday.unicycle5"
  expect from_code("thursday.unicycle5")?.rescues() == some([])
  expect from_code("v2.thursday.unicycle5")?.rescues() == some([[:elephant, :unicycle, :jack]])
}

test "a comic reads back from its code" (show: Show, details: List<Detail>, edition: Edition) {
  comic = Comic.of(show, details, edition)
  expect from_code(to_code(comic)) == comic
}

test "a code is refused if any of it is wrong" {
  code = each(
    "",
    "sunday",
    "monday.",
    "monday.goat",
    "monday.goat0",
    "monday.goat11",
    "monday.yak1",
    "monday.cat1",
    "monday.goat4",
    "monday.goat1.goat2",
  )
  expect from_code(code) is none and from_code("v2.{code}") is none
}

test "a mark that isn't known is refused, and never read by some other rules" {
  expect from_code("{each("v1.", "v3.", "v2", "v22.", "v2.v2.", ".")}monday.goat1") is none
}

test "a code can't go on past the last page" {
  whole = "monday.goat1.ball7.elephant3.balloon1.mouse5.mop1"
  expect from_code(whole)?.ending() == :star
  expect from_code("{whole}.jack{each(1..=10)}") is none
}
