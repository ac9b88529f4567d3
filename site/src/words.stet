// Puts the rules into sentences. These are built from the table of props, so they can't drift from
// what the props do.
import ./rules/props { Prop }
import ./rules/ring { Ring }

table deed(prop: Prop) -> Str {
  :goat     => "charges"
  :mop      => "topples"
  :unicycle => "freewheels"
  :barrel   => "rolls"
  :balloon  => "whizzes off squealing"
  :mouse    => "scurries off squeaking"
  :parrot   => "squawks"
  :drum     => "booms"
  :cat      => "leaps"
  :ball     => "boings"
  :elephant => "spouts"
  :jack     => "springs out"
}

pub fn capitalized(text: Str) -> Text { text[..1].upper_ascii() + text[1..] }

// States all of a prop's properties.
pub fn properties(prop: Prop) -> Text {
  causes = prop.temper.forces.map(force => force.participle).join(" or ")
  ending = if prop.travels { "It stays wherever it ends up." } else { "It never leaves its spot." }
  "If the {prop.noun} is {causes}, it {deed(prop)}, and gives a {prop.gives.name} "
    + "up to {prop.reach} spots away. {ending}"
}

// Describes a ring for someone who can't see the picture.
pub fn ring_description(ring: Ring) -> Text {
  "In the ring: "
    + ring.details().map(detail => "{detail.prop.noun} on spot {detail.spot}").join(", ")
    + "."
}
