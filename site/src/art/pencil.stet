// The marks that are penciled on the earlier panel while the reader plans.
import ../rules/comic { Setup }
import ../rules/props { Prop }
import ../rules/rescue { can_catch }
import ../rules/ring { Ring, spot_count }
import ../rules/targets { targets }
import ./arrows { arrow_between, arrow_from_wire, arrow_to_wire }
import ./effects { Effect }
import ./layout { direction, on_floor, on_wire, wire_y }
import ./people { Clown }
import ./point { Point }

// The penciled clown's feet are this far below the wire.
pub const ghost_drop = 114.0

// Shows where he's going to fall.
pub fn fall_marks(setup: Setup) -> List<Effect> {
  (start, edge) = (on_wire(setup.scene.starts_at), on_wire(setup.scene.falls_at))
  facing = direction(start.x, edge.x)
  ghost = Clown {
    at: edge.raised(-ghost_drop),
    facing,
    tilt: -0.3 * facing,
    mood: :alarmed,
    flail: 0.8,
  }

  [
    :ghost(ghost),
    :word("He’ll fall here!", Point(edge.x + facing * 140.0, wire_y + 38.0), :bounce, 20),
  ]
}

// Shows what the stumble could set off, and what could set off or be set off by the inspected prop.
pub fn link_marks(setup: Setup, ring: Ring, inspected: Prop?) -> List<Effect> {
  start = setup.stumble.start
  var marks =
    targets(ring, start, none, setup.edition).map(target => arrow_from_wire(start, target.spot))
  for sender in ring.details() {
    for target in targets(ring, sender.nudge(), sender.prop, setup.edition) {
      if inspected == sender.prop or inspected == target.prop {
        marks.push(arrow_between(sender.prop.gives, sender.spot, target.spot))
      }
    }

    if can_catch(sender, setup.stumble.falls_at) {
      marks.push(arrow_to_wire(sender.spot, setup.stumble.falls_at, ghost_drop))
    }
  }

  marks
}

// Colors the spots that the inspected prop's force gets to, or else those that the stumble's does.
pub fn reach_marks(setup: Setup, ring: Ring, inspected: Prop?) -> List<Effect> {
  sender = ring.details().first_where(detail => detail.prop == inspected)
  nudge = sender?.nudge() else setup.stumble.start
  var marks = List<Effect>()
  for spot in 1..=spot_count {
    if spot != sender?.spot and ring.carries(nudge, spot, sender?.prop) {
      marks.push(:glow(on_floor(spot), nudge.force))
    }
  }

  marks
}
