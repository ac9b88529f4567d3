// The props and their stated properties. The cards on the page and the rules of a chain both read
// this one table, so what a card says is what the prop does.

// A push runs along the floor, a fright is heard over everything, and a bounce flies through the
// air.
pub table Force | participle: Str {
  push          | "pushed"
  fright        | "frightened"
  bounce        | "bounced on"
}

// What a prop is sensitive to. It ignores every other force.
pub table Temper | forces: List<Force> {
  loose          | [:push]
  nervous        | [:fright]
  hollow         | [:bounce]
  touchy         | [:push, :fright]
  wobbly         | [:push, :bounce]
}

// Once it's set off, a prop gives its force to one thing within `reach` spots. One that `travels`
// goes there itself, and stays where it ends up.
pub table Prop | temper: Temper | gives: Force | reach: Int | travels: Bool | noun: Str = name {
  goat         | :touchy        | :push        | 3          | true
  mop          | :wobbly        | :push        | 2          | false
  unicycle     | :loose         | :push        | 5          | true
  barrel       | :hollow        | :push        | 4          | true
  balloon      | :wobbly        | :fright      | 2          | true
  mouse        | :touchy        | :fright      | 2          | true
  parrot       | :nervous       | :fright      | 4          | false
  drum         | :hollow        | :fright      | 4          | false
  cat          | :touchy        | :bounce      | 2          | true
  ball         | :wobbly        | :bounce      | 3          | true          | "beach ball"
  elephant     | :nervous       | :bounce      | 3          | false
  jack         | :loose         | :bounce      | 4          | false         | "jack-in-the-box"
}

pub fn Prop.is_set_off_by(self, force: Force) -> Bool {
  claim result == any stated in @temper.forces { stated == force }

  @temper.forces.has(force)
}
