// Where things are in the tent, in the units that every picture is drawn in.
import ../rules/ring { Spot, spot_count }
import ./point { Point }

pub const tent_width = 1200.0
pub const tent_height = 640.0
pub const spot_width = 104.0
pub const wire_y = 280.0
pub const net_y = 415.0
pub const floor_y = 572.0
pub const bulb_at = Point { x: 1068.0, y: 150.0 }

// The spots are centered in the tent. views/planning.css lays their buttons out to match.
pub fn spot_x(spot: Spot) -> F64 {
  tent_width / 2.0 + (F64(spot) - F64(spot_count + 1) / 2.0) * spot_width
}

pub fn on_floor(spot: Spot) -> Point { Point(spot_x(spot), floor_y) }

// The wire sags a little under him.
pub fn on_wire(spot: Spot) -> Point { Point(spot_x(spot), wire_y + 8.0) }

// Returns 1 for right and -1 for left.
pub fn direction(from: F64, to: F64) -> F64 {
  if to < from { -1.0 } else { 1.0 }
}
