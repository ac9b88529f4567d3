import test_tabs { css, open_tab }

with test_tabs

// This comic has all four slips and all four verdicts, and takes both branches.
test "each page of a comic tells its own accident, from the stumble to the closing line" {
  set_time_limit(120s)
  tab = open_tab("/?comic=wednesday.drum10.parrot1.balloon5.goat9.barrel7.cat8")
  told = List.filled_by(6, i => {
    tab.texts(css(".book article:nth-of-type({i + 1}) :is(.film .caption, .strip p, p.caption)"))
  })

  expect told == [
    [
      "Into the net!",
      "The dust up here tickles his nose.",
      "The noise frightens the elephant, which spouts.",
      "That’s only 1 prop, and this stumble takes 2.",
      "Everyone thinks he’s the high diver. Someone finds him a rubber duck.",
    ],
    [
      "Into the net!",
      "The duck’s beak snags his tape measure.",
      "His tape measure sets nothing off.",
      "Another perfect dive! He has earned a goldfish.",
    ],
    [
      "Saved by the background!",
      "Gerald splashes. He slips, and a shoe flies off.",
      "His shoe bounces on the mop, which topples.",
      "The mop pushes the balloon, which whizzes off squealing.",
      "The balloon frightens the elephant, which spouts.",
      "The elephant’s spout bounces him back onto the wire!",
      "Bravo! A granny in row three asks for a ride.",
    ],
    [
      "Into the net!",
      "Her knitting needle hooks his hat off.",
      "His hat bounces on the mop, which topples.",
      "The mop pushes the balloon, which whizzes off squealing.",
      "The balloon frightens the elephant, which spouts.",
      "This very chain has saved him before, and no accident works twice.",
      "Granny hasn’t had such fun in years. She lends him her boat.",
    ],
    [
      "Into the net!",
      "He tries to see how deep it is, with his tape measure.",
      "His tape measure sets nothing off.",
      "Man overboard! For the finale, there can only be a whale.",
    ],
    [
      "Saved by the background!",
      "The whale sings.",
      "The noise frightens the elephant, which spouts.",
      "The elephant’s spout bounces on the barrel, which rolls.",
      "The barrel pushes the cat, which leaps.",
      "The cat bounces him back onto the wire!",
      "And there, right by his nose, is the bulb.",
    ],
  ]
}

test "a page numbers its links, and describes the ring before and afterward" {
  tab = open_tab("/?comic=monday.mouse2")
  expect tab.name_of(css(".earlier canvas"))
    == "In the ring: mouse on spot 2, cat on spot 4, drum on spot 6."
  expect tab.name_of(css(".film canvas"))
    == "Afterward. In the ring: mouse on spot 3, cat on spot 5, drum on spot 6."
  expect tab.texts(css("[data-link='2']")) == ["The mouse frightens the cat, which leaps."]
}
