// The arrows that show one thing setting off another.
import ../rules/comic { Page }
import ../rules/props { Force }
import ../rules/ring { Detail, Nudge, Spot }
import ./effects { Effect }
import ./layout { direction, on_floor, on_wire }
import ./point { Arc, Point }

pub fn arrow_from_wire(start: Nudge, to: Spot, label: Str = "") -> Effect {
  arc = Arc { from: on_wire(start.from).raised(-14), to: on_floor(to).raised(108) }
  :arrow(start.force, arc, label)
}

// A push keeps to the floor, and a bounce goes higher than a fright.
pub fn arrow_between(force: Force, from: Spot, to: Spot, label: Str = "") -> Effect {
  (start, end) = (on_floor(from), on_floor(to))
  span = (end.x - start.x).abs()
  (inset, height, lift) = match force {
    :push => (26.0, 16.0, 0.0)
    :fright => (18.0, 96.0, 8.0 + span * 0.08)
    :bounce => (10.0, 104.0, 40.0 + span * 0.12)
  }

  // An arrow that goes left is drawn higher, to keep it clear of one that comes back.
  above = height + if to < from { 20.0 } else { 0.0 }
  step = Point(direction(start.x, end.x) * inset, 0)
  :arrow(force, Arc { from: start.raised(above) + step, to: end.raised(above) - step, lift }, label)
}

// The arrow ends at his feet, which are `below` the wire if he has fallen.
pub fn arrow_to_wire(from: Spot, to: Spot, below: F64) -> Effect {
  arc = Arc { from: on_floor(from).raised(108), to: on_wire(to).raised(-below), lift: 14 }
  :arrow(:bounce, arc, "")
}

// Traces a page's whole accident, with its links numbered in order. Given where a link's prop
// began, `spot_of` says where the picture shows it.
pub fn trace_of(page: Page, spot_of: fn(Detail) -> Spot, ends_below: F64 = 22.0) -> List<Effect> {
  links = page.accident.links.map(link => Detail { ..link.detail, spot: spot_of(link.detail) })
  var arrows = List.filled_by(links.size, i => {
    if i == 0 {
      return arrow_from_wire(page.accident.start, links[0].spot, label: "1")
    }

    arrow_between(links[i - 1].prop.gives, links[i - 1].spot, links[i].spot, label: "{i + 1}")
  })

  if page.is_saved() and links.last() is some(last) {
    arrows.push(arrow_to_wire(last.spot, page.setup.stumble.falls_at, ends_below))
  }

  arrows
}
