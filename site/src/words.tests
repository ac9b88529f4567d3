import ./rules/comic { comic_of }
import ./rules/ring { Spot }
import ./rules/story { Show }

fn last_page(show: Show, placed: [(Prop, Spot)]) -> Page {
  comic_of(show, placed).pages[placed.size - 1]
}

test "each link's caption names its cause, its force and its prop" {
  expect link_captions(last_page(:monday, [(:elephant, 8)])) == [
    "The noise frightens the cat, which leaps.",
    "The cat bounces on the drum, which booms.",
    "The drum frightens the elephant, which spouts.",
  ]
}

test "a miss says what went wrong" {
  expect outcome(last_page(:monday, [(:mop, 10)]))
    == "That’s only 1 prop, and this stumble takes 2."
  expect outcome(last_page(:friday, [(:mop, 4)]))
    == "The mop’s push sets nothing off, and only a bounce can save him."
  expect outcome(last_page(:friday, [(:cat, 2)]))
    == "The cat can reach 2 spots, but he falls 4 away."
  expect outcome(last_page(:friday, [(:drum, 1), (:parrot, 2)]))
    == "The goat’s push sets nothing off, and only a bounce can save him."
}

test properties {
  :goat     => "If the goat is pushed or frightened, it charges, and gives a push up to 3 spots away. It stays wherever it ends up."
  :mop      => "If the mop is pushed or bounced on, it topples, and gives a push up to 2 spots away. It never leaves its spot."
  :unicycle => "If the unicycle is pushed, it freewheels, and gives a push up to 5 spots away. It stays wherever it ends up."
  :barrel   => "If the barrel is bounced on, it rolls, and gives a push up to 4 spots away. It stays wherever it ends up."
  :balloon  => "If the balloon is pushed or bounced on, it whizzes off squealing, and gives a fright up to 2 spots away. It stays wherever it ends up."
  :mouse    => "If the mouse is pushed or frightened, it scurries off squeaking, and gives a fright up to 2 spots away. It stays wherever it ends up."
  :parrot   => "If the parrot is frightened, it squawks, and gives a fright up to 4 spots away. It never leaves its spot."
  :drum     => "If the drum is bounced on, it booms, and gives a fright up to 4 spots away. It never leaves its spot."
  :cat      => "If the cat is pushed or frightened, it leaps, and gives a bounce up to 2 spots away. It stays wherever it ends up."
  :ball     => "If the beach ball is pushed or bounced on, it boings, and gives a bounce up to 3 spots away. It stays wherever it ends up."
  :elephant => "If the elephant is frightened, it spouts, and gives a bounce up to 3 spots away. It never leaves its spot."
  :jack     => "If the jack-in-the-box is pushed, it springs out, and gives a bounce up to 4 spots away. It never leaves its spot."
}
