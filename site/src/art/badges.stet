// The numbers on a picture's arrows. They're painted last and kept apart, so that all can be read.
import ../rules/props { Force }
import ./colors { force_color, white }
import ./effects { Effect }
import ./pen { Pen }
import ./point { Arc, Point }

const radius = 16.0

// This much of an arrow's point is kept in sight.
const tip_length = 7.0

// These are the places along its arrow where a number may go, the best first.
const parts = [0.45, 0.55, 0.35, 0.65, 0.25, 0.75, 0.15, 0.85]

pub data Badge { label: Text, force: Force, at: Point }

pub fn badges_for(effects: [Effect]) -> List<Badge> {
  heads =
    effects.filter_map(effect => if effect is :arrow(_, arc, _) { some(arc.to) } else { none })
  var badges = List<Badge>()
  for effect in effects {
    if effect is :arrow(force, arc, label) and not label.is_empty() {
      badges.push(Badge { label, force, at: clear_place(force, arc, badges, heads) })
    }
  }

  badges
}

// A number goes on its arrow, off the other numbers and the arrows' heads. With no room there, it
// rises until there is.
fn clear_place(force: Force, arc: Arc, badges: [Badge], heads: [Point]) -> Point {
  var height = if force == :push { 20.0 } else { 0.0 }
  loop {
    for part in parts {
      at = arc.at(part).raised(height)
      is_clear = badges.all(badge => at.distance_to(badge.at) >= 2.0 * radius)
        and heads.all(head => at.distance_to(head) >= radius + tip_length)
      if is_clear { return at }
    }

    height += radius / 2.0
  }
}

pub fn draw_badge(pen: Pen, badge: Badge) {
  color = force_color(badge.force)
  pen.at(badge.at, () => {
    pen.dot(0, 0, radius, color: color)
    pen.dot(0, 0, radius - 3.0, color: white)
    pen.word(badge.label, 18, color)
  })
}
