// The props and their stated properties. The cards on the page and the rules of a chain both read
// them from here, so what a card says is what the prop does.

// A comic is always played by the rules that it was begun with, so that a kept one never changes.
pub type Edition = first | second

pub const newest_edition = Edition.second

// A push runs along the floor, a fright is heard over everything, and a bounce flies through the
// air.
pub table Force | participle: Str {
  push          | "pushed"
  fright        | "frightened"
  bounce        | "bounced on"
}

// What a prop is sensitive to. It ignores every other force.
pub table Temper | forces: List<Force> {
  loose          | [:push]
  nervous        | [:fright]
  hollow         | [:bounce]
  touchy         | [:push, :fright]
  wobbly         | [:push, :bounce]
}

// Once it's set off, a prop gives its force to one thing within `reach` spots. One that `travels`
// goes there itself, and stays where it ends up. The tempers are the newest edition's, so ask
// `causes` what sets a prop off.
pub table Prop | temper: Temper | gives: Force | reach: Int | travels: Bool | noun: Str = name {
  goat         | :touchy        | :push        | 3          | true
  mop          | :wobbly        | :push        | 2          | false
  unicycle     | :wobbly        | :push        | 5          | true
  barrel       | :hollow        | :push        | 4          | true
  balloon      | :wobbly        | :fright      | 2          | true
  mouse        | :touchy        | :fright      | 2          | true
  parrot       | :nervous       | :fright      | 4          | false
  drum         | :hollow        | :fright      | 4          | false
  cat          | :touchy        | :bounce      | 2          | true
  ball         | :wobbly        | :bounce      | 3          | true          | "beach ball"
  elephant     | :nervous       | :bounce      | 3          | false
  jack         | :loose         | :bounce      | 4          | false         | "jack-in-the-box"
}

// Lists the forces that set a prop off, as its card shows them.
pub fn Prop.causes(self, edition: Edition) -> List<Force> {
  if self == :unicycle and edition == :first { Temper.loose.forces } else { @temper.forces }
}

pub fn Prop.is_set_off_by(self, force: Force, edition: Edition) -> Bool {
  claim result == any stated in @causes(edition) { stated == force }

  @causes(edition).has(force)
}

// A push or a bounce sets off the unicycle, and a fright doesn't.
claim every force: Force {
  Prop.unicycle.is_set_off_by(force, newest_edition) == (force != :fright)
}

// The unicycle's bounce is all that the two editions' cards differ in.
claim every prop: Prop {
  every force: Force {
    (prop.is_set_off_by(force, :first) != prop.is_set_off_by(force, :second))
      == (prop == :unicycle and force == :bounce)
  }
}
