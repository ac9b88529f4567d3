// Puts the rules into sentences. These are built from the table of props, so they can't drift from
// what the props do.
import ./rules/advice { Advice }
import ./rules/comic { Comic, Page }
import ./rules/props { Edition, Force, Prop }
import ./rules/ring { Ring, distance }
import ./rules/story { Slip }
import ./rules/warnings { Warning }
import ./script { lines }

table deed(prop: Prop) -> Str {
  :goat     => "charges"
  :mop      => "topples"
  :unicycle => "freewheels"
  :barrel   => "rolls"
  :balloon  => "whizzes off squealing"
  :mouse    => "scurries off squeaking"
  :parrot   => "squawks"
  :drum     => "booms"
  :cat      => "leaps"
  :ball     => "boings"
  :elephant => "spouts"
  :jack     => "springs out"
}

table verb(force: Force) -> Str {
  :push   => "pushes"
  :fright => "frightens"
  :bounce => "bounces on"
}

// Names what's drawn giving a prop's force.
fn giver(prop: Prop) -> Str {
  if prop == :elephant { "elephant’s spout" } else { prop.noun }
}

table culprit(slip: Slip) -> Str {
  :noise => "The noise"
  :hat   => "His hat"
  :shoe  => "His shoe"
  :tape  => "His tape measure"
}

pub fn capitalized(text: Str) -> Text { text[..1].upper_ascii() + text[1..] }

// States all of a prop's properties.
pub fn properties(prop: Prop, edition: Edition) -> Text {
  causes = prop.causes(edition).map(force => force.participle).join(" or ")
  ending = if prop.travels { "It stays wherever it ends up." } else { "It never leaves its spot." }
  "If the {prop.noun} is {causes}, it {deed(prop)}, and gives a {prop.gives.name} "
    + "up to {prop.reach} spots away. {ending}"
}

// Describes a ring for someone who can't see the picture.
pub fn ring_description(ring: Ring) -> Text {
  "In the ring: "
    + ring.details().map(detail => "{detail.prop.noun} on spot {detail.spot}").join(", ")
    + "."
}

pub fn leftovers_description(page: Page) -> Text { "Afterward. {ring_description(page.leftovers)}" }

// Returns a sentence for each link of the page's accident.
pub fn link_captions(page: Page) -> List<Text> {
  slip = page.setup.scene.slip
  var captions = List<Text>(), cause = "{culprit(slip)} {verb(slip.force)}"
  for prop in page.accident.chain() {
    captions.push("{cause} the {prop.noun}, which {deed(prop)}.")
    cause = "The {giver(prop)} {verb(prop.gives)}"
  }

  captions
}

// Says how he's saved, or why he isn't.
pub fn outcome(page: Page) -> Text {
  stumble = page.setup.stumble
  last = page.accident.links.last()?.detail
    else return "{culprit(page.setup.scene.slip)} sets nothing off."

  (noun, length) = (last.prop.noun, page.accident.links.size)
  match page.verdict {
    :saved => "The {giver(last.prop)} bounces him back onto the wire!"
    :repeated => "This very chain has saved him before, and no accident works twice."
    :too_short =>
      "That’s only {length.with_noun("prop", "props")}, and this stumble takes {stumble.need}."
    :fizzled if last.prop.gives == :bounce => "The {noun} can reach {last.prop.reach} spots, but he falls {distance(last.spot, stumble.falls_at)} away."
    :fizzled =>
      "The {noun}’s {last.prop.gives.name} sets nothing off, and only a bounce can save him."
  }
}

pub fn closing_line(page: Page) -> Text {
  script = lines(page.setup.scene)
  if page.is_saved() { script.if_saved } else { script.if_netted }
}

fn warning_sentence(warning: Warning) -> Text {
  match warning {
    :next_page_doomed => "But nothing could save him on the next page."
    :rescue_lost(index) => "But page {index + 1} would then land him in the net."
    :undrawn_page_doomed(index) => "But nothing could save him on page {index + 1}."
  }
}

pub fn whisper(advice: Advice) -> Text {
  match advice {
    :keep(detail, warning) => {
      caveat = warning.map(it => " {warning_sentence(it)}") else ""
      "Psst… the {detail.prop.noun} on spot {detail.spot} will save him!{caveat}"
    }
    :place(detail) => "Psst… the {detail.prop.noun} would work on spot {detail.spot}."
    :pick(prop) => "Psst… try the {prop.noun}. But where?"
    :go_back(index, prop) =>
      "Nothing can save him here. Psst… try the {prop.noun} on page {index + 1}."
    :give_up(true) => "Nothing can save him this time. Plant something for later!"
    :give_up(false) => "Nothing can save him this time."
  }
}

// Says what a change to the page with this index did to the pages after it.
pub fn later_changes(before: Comic, after: Comic, index: Int) -> List<Text> {
  var sentences = List<Text>()
  for i in index + 1..after.pages.size {
    (was, now) = (before.pages[i], after.pages[i])
    if now.detail != was.detail {
      sentences.push("Page {i + 1} now has the {now.detail.prop.noun} on spot {now.detail.spot}.")
    }

    if now.is_saved() != was.is_saved() {
      fate = if now.is_saved() { "saves him" } else { "lands him in the net" }
      sentences.push("Page {i + 1} now {fate}.")
    }
  }

  sentences
}

pub fn score(comic: Comic) -> Text {
  rescues = comic.rescues().size
  falls = comic.pages.size - rescues
  "{rescues.with_noun("rescue", "rescues")} and {falls.with_noun("fall", "falls")} into the net."
}

pub fn longest_rescue(comic: Comic) -> Text? {
  chain = try comic.rescues().max_by(it => it.size)
  "Your longest chain: {chain.map(prop => prop.noun).join(" → ")}."
}
