import test_tabs { css, open_blank_tab, open_tab, wait }
import ./helpers {
  headline, open_comic, open_page, play, ring_shown, save_of, start_film, status, tickets,
}

with test_tabs

test "a card states its prop's properties" {
  tab = open_tab("/")
  tab.click("Mop")
  expect tab.texts(css(".prop-card[aria-pressed=true] small")) == ["Reach 2 · stays"]
  expect tab.has_text(css(".properties"), "If the mop is pushed or bounced on, it topples")
}

test "a prop and a spot can be picked in either order, and only one detail is ever added" {
  tab = open_tab("/")
  expect ring_shown(tab) == "In the ring: cat on spot 4, drum on spot 6."
  tab.click("Spot 2")
  expect status(tab) == ["Now pick a prop for spot 2."] and tab.is_disabled("Let him stumble!")
  tab.click("Goat")
  expect ring_shown(tab) == "In the ring: goat on spot 2, cat on spot 4, drum on spot 6."
  tab.click("Mop")
  tab.click("Spot 9")
  expect ring_shown(tab) == "In the ring: cat on spot 4, drum on spot 6, mop on spot 9."
  expect tab.is_enabled("Let him stumble!")
}

test "a prop that's in the ring can be read about, but not moved or stood on" {
  tab = open_tab("/")
  tab.click("Cat, in the ring")
  expect status(tab) == ["Save him with one harmless detail. Pick a prop!"]
  expect tab.has_text(css(".properties"), "If the cat is")
  tab.click("Goat")
  tab.click("Spot 6, drum")
  expect status(tab) == ["Now pick a spot for the goat."] and tab.is_disabled("Let him stumble!")
  expect tab.has_text(css(".properties"), "If the drum is")
}

test "a rescue is told link by link, and the next page has its leftovers" {
  tab = open_tab("/")
  play(tab, "Mouse", 2)
  expect tab.texts(css(".strip p")) == [
    "The dust up here tickles his nose.",
    "The noise frightens the mouse, which scurries off squeaking.",
    "The mouse frightens the cat, which leaps.",
    "The cat bounces him back onto the wire!",
  ]

  tab.click("Turn the page")
  expect ring_shown(tab) == "In the ring: mouse on spot 3, cat on spot 5, drum on spot 6."
  expect tab.is_visible("He is far too polite to put the teacups down.")
  expect tab.texts(css(".facts li")) == [
    "That gives a fright up to 3 spots from spot 4.",
    "Chain 3 props or more, each setting off the next.",
    "The last must bounce him back up at spot 8.",
  ]
}

test "it's the elephant's spout that bounces, on a prop or on him, and Peek says so too" {
  tab = open_tab("/")
  play(tab, "Elephant", 3)
  expect tab.texts(css("[data-link='2']"))
    == ["The elephant’s spout bounces on the drum, which booms."]

  tab.click("Try another detail")
  tab.click("Spot 7")
  tab.click("Peek")
  expect status(tab) == ["The elephant’s spout bounces him back onto the wire!"]
  tab.click("Let him stumble!")
  tab.click("Skip to the end")
  expect tab.texts(css(".strip li:last-child p"))
    == ["The elephant’s spout bounces him back onto the wire!"]
}

test "with no chain, the story takes the net's branch" {
  tab = open_tab("/")
  play(tab, "Mop", 10)
  expect tab.has_text(css(".closing"), "Everyone thinks he’s the high diver.")
  tab.click("Turn the page")
  expect tab.is_visible("They have sent him back up, with a duck in case of splashes.")
}

test "trying another detail puts the ring back as it was" {
  tab = open_tab("/")
  play(tab, "Mouse", 2)
  tab.click("Try another detail")
  expect ring_shown(tab) == "In the ring: mouse on spot 2, cat on spot 4, drum on spot 6."
  tab.click("Parrot")
  expect ring_shown(tab) == "In the ring: parrot on spot 2, cat on spot 4, drum on spot 6."
}

test "trying another detail keeps the night and the earlier pages, and frees only its own chain" {
  tab = open_comic("wednesday.drum10.parrot1")
  play(tab, "Balloon", 5)
  tab.click("Try another detail")
  expect save_of(tab) == "wednesday.drum10.parrot1.balloon5"
  tab.click("Let him stumble!")
  tab.click("Skip to the end")
  expect tickets(tab)[2] == "Page 3, Out of His Depth: Saved by 3"

  tab.click("Turn the page")
  play(tab, "Goat", 9)
  tab.click("Try another detail")
  tab.click("Peek")
  expect status(tab) == ["This very chain has saved him before, and no accident works twice."]
}

test "the film draws a panel for each link as it happens, and keeps the ending for last" {
  tab = open_tab("/")
  tab.set_frame_rate(5)
  start_film(tab, "Mouse", 2)
  expect headline(tab) == ["The dust up here tickles his nose."]
  wait(3s)
  expect headline(tab) == ["The mouse frightens the cat, which leaps."]
  expect tab.count(css(".strip li:not(.waiting)")) == 3 and not tab.is_visible("Turn the page")
  wait(3s)
  expect headline(tab) == ["Saved by the background!"]
  expect tab.count(css(".strip li:not(.waiting)")) == 4 and tab.is_focused("Turn the page")
  tab.click("Watch again")
  expect headline(tab) == ["The dust up here tickles his nose."]
}

test "someone who asks for less motion gets the finished page at once" {
  tab = open_blank_tab()
  tab.set_reduced_motion(true)
  tab.visit("/")
  start_film(tab, "Mop", 10)
  expect headline(tab) == ["Into the net!"]
}

test "the program shows how each page went, and what the rest will need" {
  tab = open_tab("/")
  play(tab, "Mouse", 2)
  tab.click("Turn the page")
  start_film(tab, "Mop", 1)
  expect tickets(tab)[1]
    == "Page 2, Tea for Nine: a fright from spot 4, a fall at spot 8, and 3 props"
  tab.click("Skip to the end")
  expect tickets(tab) == [
    "Page 1, The Wrong Ladder: Saved by 2",
    "Page 2, Tea for Nine: In the net",
    "Page 3, Out of His Depth: a bounce from spot 7, a fall at spot 4, and 3 props",
    "Page 4, The Best Seat in the House: a bounce from spot 3, a fall at spot 7, and 4 props",
    "Page 5, A Grand Piano: a fright from spot 8, a fall at spot 4, and 5 props",
    "Page 6, Bringing the House Down: a bounce from spot 5, a fall at spot 9, and 6 props",
  ]
}

test "an old page can be read again, and the draft waits meanwhile" {
  tab = open_tab("/")
  play(tab, "Mouse", 2)
  tab.click("Turn the page")
  play(tab, "Mop", 1)
  expect tab.is_visible("Try another detail")
  tab.click("Turn the page")
  tab.click("Goat")
  open_page(tab, 1)
  expect ring_shown(tab) == "In the ring: mouse on spot 2, cat on spot 4, drum on spot 6."
  expect tab.is_visible("Try another detail")
  tab.click("Mouse")
  open_page(tab, 3)
  expect status(tab) == ["Now pick a spot for the goat."]
}

test "six rescues end with the bulb lit, and the whole comic can be read" {
  set_time_limit(120s)
  tab = open_tab("/")
  for (card, spot) in [
    ("Goat", 1), ("Beach ball", 7), ("Elephant", 3), ("Balloon", 1), ("Mouse", 5), ("Mop", 1),
  ] {
    play(tab, card, spot)
    tab.click("Turn the page")
  }

  expect tab.is_visible("A Star Is Born")
  expect tab.texts(css(".score")) == [
    "6 rescues and 0 falls into the net.",
    "Your longest chain: balloon → goat → mouse → elephant → drum → cat → beach ball.",
  ]

  tab.click("Read your whole comic")
  expect tab.texts(css(".book h3")) == [
    "1. The Wrong Ladder",
    "2. Tea for Nine",
    "3. A Piece of Cake",
    "4. The Best Seat in the House",
    "5. A Grand Piano",
    "6. Bringing the House Down",
  ]

  tab.click("Back")
  tab.click("Play Tuesday’s show")
  tab.click("Cancel")
  expect tab.is_visible("A Star Is Born")
  tab.click("Play Tuesday’s show")
  tab.click("Start")
  expect ring_shown(tab) == "In the ring: balloon on spot 2, elephant on spot 4."
}

test "the same chain doesn't save him twice, and the page says why" {
  tab = open_tab("/")
  play(tab, "Elephant", 7)
  expect headline(tab) == ["Saved by the background!"]
  tab.click("Turn the page")
  play(tab, "Mop", 1)
  expect headline(tab) == ["Into the net!"]
  expect tab.is_visible("This very chain has saved him before, and no accident works twice.")
}

test "a card can be dragged to a free spot, but not onto another prop" {
  tab = open_tab("/")
  tab.resize(1366, 768)
  tab.drag("Goat", "Spot 4, cat")
  expect status(tab) == ["Now pick a spot for the goat."]
  tab.drag("Parrot", "Spot 1")
  expect ring_shown(tab) == "In the ring: parrot on spot 1, cat on spot 4, drum on spot 6."
}

test "random clicking breaks nothing" {
  set_time_limit(120s)
  tab = open_tab("/")
  tab.set_frame_rate(2)
  play(tab, "Mouse", 2)
  tab.run_random_steps(60)
}

test "the signs on a card and on a ticket match what they stand for" {
  tab = open_tab("/")
  card = "[aria-label^=Cat]"
  expect ["push", "fright", "bounce"].map(it => tab.count(css("{card} .causes .{it}"))) == [1, 1, 0]
  expect tab.count(css("{card} .recipe > .bounce")) == 1
  expect tab.texts(css("nav li:nth-child(3) :is(strong, small)")) == ["4 props", "8 → 3"]
  expect tab.count(css("nav li:nth-child(3) .push")) == 1
}

test "turning to another page stops the film" {
  tab = open_tab("/")
  play(tab, "Mouse", 2)
  tab.click("Turn the page")
  start_film(tab, "Mop", 1)
  open_page(tab, 1)
  expect headline(tab) == ["Saved by the background!"] and tab.is_visible("Turn the page")
}
