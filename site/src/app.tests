// These play the story from page to page. Every other subject has a file of its own, here or
// beside its view, and what they share is in helpers.tests.
import test_tabs { css, open_tab }
import ./helpers { headline, play, ring_shown, star_code, status }

with test_tabs

test "README's example works as shown, and its link opens a finished comic" {
  tab = open_tab("/")
  expect ring_shown(tab) == "In the ring: cat on spot 4, drum on spot 6."
  play(tab, "Goat", 1)
  expect tab.texts(css(".strip p")) == [
    "The dust up here tickles his nose.",
    "The noise frightens the goat, which charges.",
    "The goat pushes the cat, which leaps.",
    "The cat bounces him back onto the wire!",
  ]

  tab.click("Turn the page")
  expect ring_shown(tab) == "In the ring: goat on spot 3, cat on spot 5, drum on spot 6."
  expect tab.is_visible("3 props or more")
  tab.visit("/?comic=v2.{star_code}")
  expect tab.texts(css(".finale h2")) == ["A Star Is Born"]
}

test "a rescue is told link by link, and the next page has its leftovers" {
  tab = open_tab("/")
  play(tab, "Mouse", 2)
  expect tab.texts(css(".strip p")) == [
    "The dust up here tickles his nose.",
    "The noise frightens the mouse, which scurries off squeaking.",
    "The mouse frightens the cat, which leaps.",
    "The cat bounces him back onto the wire!",
  ]

  tab.click("Turn the page")
  expect ring_shown(tab) == "In the ring: mouse on spot 3, cat on spot 5, drum on spot 6."
  expect tab.is_visible("He is far too polite to put the teacups down.")
  expect tab.texts(css(".facts li")) == [
    "That gives a fright up to 3 spots from spot 4.",
    "Chain 3 props or more, each setting off the next.",
    "The last must bounce him back up at spot 8.",
  ]
}

test "it's the elephant's spout that bounces, on a prop or on him, and Peek says so too" {
  tab = open_tab("/")
  play(tab, "Elephant", 3)
  expect tab.texts(css("[data-link='2']"))
    == ["The elephant’s spout bounces on the drum, which booms."]

  tab.click("Try another detail")
  tab.click("Spot 7")
  tab.click("Peek")
  expect status(tab) == ["The elephant’s spout bounces him back onto the wire!"]
  tab.click("Let him stumble!")
  tab.click("Skip to the end")
  expect tab.texts(css(".strip li:last-child p"))
    == ["The elephant’s spout bounces him back onto the wire!"]
}

test "with no chain, the story takes the net's branch" {
  tab = open_tab("/")
  play(tab, "Mop", 10)
  expect tab.has_text(css(".closing"), "Everyone thinks he’s the high diver.")
  tab.click("Turn the page")
  expect tab.is_visible("They have sent him back up, with a duck in case of splashes.")
}

test "six rescues end with the bulb lit, and the whole comic can be read" {
  set_time_limit(120s)
  tab = open_tab("/")
  for (card, spot) in [
    ("Goat", 1), ("Beach ball", 7), ("Elephant", 3), ("Balloon", 1), ("Mouse", 5), ("Mop", 1),
  ] {
    play(tab, card, spot)
    tab.click("Turn the page")
  }

  expect tab.is_visible("A Star Is Born")
  expect tab.texts(css(".score")) == [
    "6 rescues and 0 falls into the net.",
    "Your longest chain: balloon → goat → mouse → elephant → drum → cat → beach ball.",
  ]

  tab.click("Read your whole comic")
  expect tab.texts(css(".book h3")) == [
    "1. The Wrong Ladder",
    "2. Tea for Nine",
    "3. A Piece of Cake",
    "4. The Best Seat in the House",
    "5. A Grand Piano",
    "6. Bringing the House Down",
  ]

  tab.click("Back")
  tab.click("Play Tuesday’s show")
  tab.click("Cancel")
  expect tab.is_visible("A Star Is Born")
  tab.click("Play Tuesday’s show")
  tab.click("Start")
  expect ring_shown(tab) == "In the ring: balloon on spot 2, elephant on spot 4."
}

test "the same chain doesn't save him twice, and the page says why" {
  tab = open_tab("/")
  play(tab, "Elephant", 7)
  expect headline(tab) == ["Saved by the background!"]
  tab.click("Turn the page")
  play(tab, "Mop", 1)
  expect headline(tab) == ["Into the net!"]
  expect tab.is_visible("This very chain has saved him before, and no accident works twice.")
}

test "random clicking breaks nothing" {
  set_time_limit(120s)
  tab = open_tab("/")
  tab.set_frame_rate(2)
  play(tab, "Mouse", 2)
  tab.run_random_steps(60)
}
