import ./comic { comic_of }

test "a code has the show and each detail" {
  expect to_code(comic_of(:friday, [(:balloon, 10), (:mop, 1)])) == "friday.balloon10.mop1"
  expect to_code(Comic(:monday)) == "monday"
}

test "a comic reads back from its code" (show: Show, details: List<Detail>) {
  comic = Comic.of(show, details, :first)
  expect from_code(to_code(comic)) == comic
}

test "a code is refused if any of it is wrong" {
  code = each(
    "",
    "sunday",
    "monday.",
    "monday.goat",
    "monday.goat0",
    "monday.goat11",
    "monday.yak1",
    "monday.cat1",
    "monday.goat4",
    "monday.goat1.goat2",
  )
  expect from_code(code) is none
}

test "a code can't go on past the last page" {
  whole = "monday.goat1.ball7.elephant3.balloon1.mouse5.mop1"
  expect from_code(whole)?.ending() == :star
  expect from_code("{whole}.jack{each(1..=10)}") is none
}
