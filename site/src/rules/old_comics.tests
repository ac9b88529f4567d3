// Saves and links hold only the reader's choices, so the rules are part of their format. This file
// records what today's codes mean. If a test here fails, the change would rewrite comics that
// readers have kept or sent, or make them unreadable. So don't record a new answer. Add an Edition
// for the new rules, with a mark of its own in codes.stet, and leave the older ones as they are.
import codec
import sha256
import ./codes { from_code, to_code }
import ./comic { Comic, Page }
import ./props { Edition, Prop }
import ./ring { Ring }
import ./story { Scene, Show }
import ./tours { every_page, tour }

fn ring_words(ring: Ring) -> Text {
  ring.details().map(detail => "{detail.prop.name}{detail.spot}").join(" ")
}

// Gives the scene, the verdict, the chain and the leftovers.
fn summary(page: Page) -> Text {
  chain = page.accident.chain().map(prop => prop.name).join(" ")
  "{page.setup.scene.name} {page.verdict.name} [{chain}] {ring_words(page.leftovers)}"
}

fn reread(code: Str) -> List<Text> {
  comic = from_code(code) else return ["unreadable"]
  comic.pages.map(summary) + [comic.ending()?.name else "unfinished"]
}

// This takes in each toured comic, as read from its code, and every other detail that could have
// been added to each of its pages.
fn fingerprint(show: Show, edition: Edition) -> Text {
  var hash = sha256.Sha256()
  for comic in tour(show, edition) {
    code = to_code(comic)
    hash.add("{code}\n{reread(code).join("\n")}\n")
    for page in comic.pages {
      for other in every_page(page.setup) { hash.add("{summary(other)}\n") }
    }
  }

  codec.hex(hash.digest()[..8])
}

test reread {
  "monday.goat1.ball7.elephant3.balloon1.mouse5.mop1"     => [
    "bulb saved [goat cat] goat3 cat5 drum6",
    "teacups saved [goat cat ball] goat4 drum6 ball7 cat8",
    "cake saved [cat ball drum elephant] elephant3 goat4 drum6 ball7 cat8",
    "armchair saved [balloon elephant drum cat ball] balloon2 elephant3 goat4 drum6 ball7 cat8",
    "piano saved [cat ball drum goat mouse elephant] balloon2 elephant3 goat4 mouse5 drum6 ball7 cat8",
    "cottage saved [balloon goat mouse elephant drum cat ball] mop1 balloon2 elephant3 goat4 mouse5 drum6 cat8 ball9",
    "star",
  ]
  "tuesday.jack5.parrot1"                                 => [
    "bulb too_short [elephant] balloon2 elephant4 jack5",
    "duck saved [balloon parrot elephant] parrot1 balloon2 elephant4 jack5",
    "unfinished",
  ]
  "wednesday.ball8.jack1.cat2.barrel5.parrot7.unicycle9"  => [
    "bulb saved [elephant mop ball] elephant4 mop6 ball7",
    "teacups repeated [elephant mop ball] jack1 elephant4 mop6 ball8",
    "goldfish fizzled [mop ball] jack1 cat2 elephant4 mop6 ball8",
    "bathtub saved [barrel mop ball] jack1 cat2 elephant4 barrel5 mop6 ball8",
    "piano fizzled [parrot elephant barrel mop] jack1 cat2 elephant4 barrel5 mop6 parrot7 ball8",
    "whale fizzled [parrot elephant barrel mop] jack1 cat2 elephant4 barrel5 mop6 parrot7 ball8 unicycle9",
    "lucky_drop",
  ]
  "thursday.barrel6.balloon4.drum8.mop10.mouse2.goat6"    => [
    "bulb saved [elephant barrel jack] elephant3 barrel6 jack7",
    "teacups repeated [elephant barrel jack] elephant3 balloon4 barrel6 jack7",
    "goldfish saved [balloon elephant barrel jack] elephant3 balloon4 barrel6 jack7 drum8",
    "armchair repeated [balloon elephant barrel jack] elephant3 balloon4 barrel6 jack7 drum8 mop10",
    "boat saved [jack barrel balloon mouse elephant] balloon1 mouse2 elephant3 barrel5 jack7 drum8 mop10",
    "cottage too_short [barrel goat jack] balloon1 mouse2 elephant3 barrel5 goat6 jack7 drum8 mop10",
    "lucky_drop",
  ]
  "friday.parrot5.unicycle4.jack7.elephant2.cat10.mouse6" => [
    "bulb fizzled [goat] goat3 parrot5 ball8",
    "duck fizzled [goat unicycle] goat3 unicycle4 parrot5 ball8",
    "goldfish fizzled [ball] goat3 unicycle4 parrot5 jack7 ball8",
    "bathtub fizzled [] elephant2 goat3 unicycle4 parrot5 jack7 ball8",
    "boat too_short [jack] elephant2 goat3 unicycle4 parrot5 jack7 ball8 cat10",
    "whale fizzled [mouse parrot goat unicycle] elephant2 goat3 unicycle4 parrot5 mouse6 jack7 ball8 cat10",
    "net_tester",
  ]
  "v2.wednesday.jack5.goat2.unicycle9"                    => [
    "bulb saved [elephant mop jack] elephant4 jack5 mop6",
    "teacups repeated [elephant mop jack] goat2 elephant4 jack5 mop6",
    "goldfish saved [unicycle mop jack] goat2 elephant4 jack5 mop6 unicycle7",
    "unfinished",
  ]
}

test fingerprint {
  :monday, :first     => "9d40a0c4b09ec2c6"
  :tuesday, :first    => "afb1d76fc21f4fe0"
  :wednesday, :first  => "2430bf2729ffecb5"
  :thursday, :first   => "46289c234cb44e15"
  :friday, :first     => "a00b314a00219fa9"
  :monday, :second    => "29a04f1050d8b153"
  :tuesday, :second   => "b425ddd82e811e51"
  :wednesday, :second => "56cf32fb549e9981"
  :thursday, :second  => "d349d5a48661a2d8"
  :friday, :second    => "c03262036b49d7e3"
}

// A long push seldom has a clear run, so even the fingerprints miss some changes to a reach.
test "every reach is what it was" {
  expect Prop.all.map(prop => "{prop.name} {prop.reach}").sorted() == [
    "ball 3", "balloon 2", "barrel 4", "cat 2", "drum 4", "elephant 3",
    "goat 3", "jack 4", "mop 2", "mouse 2", "parrot 4", "unicycle 5",
  ]

  expect Scene.all.all(scene => scene.reach == if scene == :bulb { 2 } else { 3 })
}
