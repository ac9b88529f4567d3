import ./rules/comic { comic_of }
import ./rules/ring { Spot }
import ./rules/story { Scene, Show }
import ./rules/tours { toured_pages }
import ./script { lines }

fn last_page(show: Show, placed: [(Prop, Spot)]) -> Page {
  comic_of(show, placed).pages[placed.size - 1]
}

test "each link's caption names its cause, its force and its prop" {
  expect link_captions(last_page(:monday, [(:elephant, 8)])) == [
    "The noise frightens the cat, which leaps.",
    "The cat bounces on the drum, which booms.",
    "The drum frightens the elephant, which spouts.",
  ]
}

// These are written out by hand, so that a slip in words.stet isn't repeated here.
table opening_words(scene: Scene) -> (Str, Str) {
  :bulb or :teacups or :piano or :whale => ("The noise", "frightens")
  :duck or :cake or :boat               => ("His tape measure", "pushes")
  :goldfish or :cottage                 => ("His shoe", "bounces on")
  :armchair or :bathtub                 => ("His hat", "bounces on")
}

table prop_words(prop: Prop) -> (Str, Str, Str) {
  :goat     => ("goat", "charges", "pushes")
  :mop      => ("mop", "topples", "pushes")
  :unicycle => ("unicycle", "freewheels", "pushes")
  :barrel   => ("barrel", "rolls", "pushes")
  :balloon  => ("balloon", "whizzes off squealing", "frightens")
  :mouse    => ("mouse", "scurries off squeaking", "frightens")
  :parrot   => ("parrot", "squawks", "frightens")
  :drum     => ("drum", "booms", "frightens")
  :cat      => ("cat", "leaps", "bounces on")
  :ball     => ("beach ball", "boings", "bounces on")
  :elephant => ("elephant", "spouts", "bounces on")
  :jack     => ("jack-in-the-box", "springs out", "bounces on")
}

// The elephant is drawn standing still, and it's the water that gets there.
table giver_words(prop: Prop) -> Str {
  :elephant => "elephant’s spout"
  else      => prop_words(prop).0
}

test "every scene and every prop is captioned with the link that it makes" {
  var causes = Set<Prop>(), scenes = Set<Scene>()
  for page in toured_pages() {
    (chain, captions) = (page.accident.chain(), link_captions(page))
    expect captions.size == chain.size
    for i, prop in chain {
      (noun, act, _) = prop_words(prop)
      if i == 0 {
        (slip, does) = opening_words(page.setup.scene)
        expect captions[i] == "{slip} {does} the {noun}, which {act}."
        _ = scenes.add(page.setup.scene)
      } else {
        (cause, does) = (giver_words(chain[i - 1]), prop_words(chain[i - 1]).2)
        expect captions[i] == "The {cause} {does} the {noun}, which {act}."
        _ = causes.add(chain[i - 1])
      }
    }
  }

  expect causes.size == Prop.all.size and scenes.size == Scene.all.size
}

test "a stumble that sets nothing off is blamed on the scene's own slip" {
  idle = toured_pages().filter(page => page.accident.links.is_empty())
  expect Set.of(idle.map(page => page.setup.scene.slip)).size == Slip.all.size
  for page in idle {
    expect outcome(page) == "{opening_words(page.setup.scene).0} sets nothing off."
  }
}

test "the script mentions a hat, a shoe or a tape measure just where that's what flies off" {
  (scene, thing) = (each(Scene.all), each("hat", "shoe", "tape measure"))
  expect lines(scene).stumble.contains(" {thing}") == (opening_words(scene).0 == "His {thing}")
}

test "only a rescue says that he's back on the wire, and it names the last prop" {
  for page in toured_pages() {
    if page.is_saved() {
      last = page.accident.chain()[page.accident.links.size - 1]
      expect outcome(page) == "The {giver_words(last)} bounces him back onto the wire!"
    } else {
      expect not outcome(page).contains("wire")
    }
  }
}

test "a miss says what went wrong" {
  expect outcome(last_page(:monday, [(:mop, 10)]))
    == "That’s only 1 prop, and this stumble takes 2."
  expect outcome(last_page(:friday, [(:mop, 4)]))
    == "The mop’s push sets nothing off, and only a bounce can save him."
  expect outcome(last_page(:monday, [(:parrot, 8)]))
    == "The parrot’s fright sets nothing off, and only a bounce can save him."
  expect outcome(last_page(:thursday, [
    (:barrel, 6), (:balloon, 4), (:drum, 8), (:mop, 10), (:mouse, 2), (:goat, 6),
  ])) == "That’s only 3 props, and this stumble takes 5."
  expect outcome(last_page(:friday, [(:cat, 2)]))
    == "The cat can reach 2 spots, but he falls 4 away."
  expect outcome(last_page(:friday, [(:drum, 1), (:parrot, 2)]))
    == "The goat’s push sets nothing off, and only a bounce can save him."
}

test properties {
  :goat, :second     => "If the goat is pushed or frightened, it charges, and gives a push up to 3 spots away. It stays wherever it ends up."
  :mop, :second      => "If the mop is pushed or bounced on, it topples, and gives a push up to 2 spots away. It never leaves its spot."
  :unicycle, :second => "If the unicycle is pushed or bounced on, it freewheels, and gives a push up to 5 spots away. It stays wherever it ends up."
  :unicycle, :first  => "If the unicycle is pushed, it freewheels, and gives a push up to 5 spots away. It stays wherever it ends up."
  :barrel, :second   => "If the barrel is bounced on, it rolls, and gives a push up to 4 spots away. It stays wherever it ends up."
  :balloon, :second  => "If the balloon is pushed or bounced on, it whizzes off squealing, and gives a fright up to 2 spots away. It stays wherever it ends up."
  :mouse, :second    => "If the mouse is pushed or frightened, it scurries off squeaking, and gives a fright up to 2 spots away. It stays wherever it ends up."
  :parrot, :second   => "If the parrot is frightened, it squawks, and gives a fright up to 4 spots away. It never leaves its spot."
  :drum, :second     => "If the drum is bounced on, it booms, and gives a fright up to 4 spots away. It never leaves its spot."
  :cat, :second      => "If the cat is pushed or frightened, it leaps, and gives a bounce up to 2 spots away. It stays wherever it ends up."
  :ball, :second     => "If the beach ball is pushed or bounced on, it boings, and gives a bounce up to 3 spots away. It stays wherever it ends up."
  :elephant, :second => "If the elephant is frightened, it spouts, and gives a bounce up to 3 spots away. It never leaves its spot."
  :jack, :second     => "If the jack-in-the-box is pushed, it springs out, and gives a bounce up to 4 spots away. It never leaves its spot."
}
