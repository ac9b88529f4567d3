// Moves each prop through its turn in an accident.
import ../art/figures { Figure }
import ../art/layout { direction, floor_y, on_floor, spot_x, wire_y }
import ../art/point { Arc, Point }
import ../art/shots { resting }
import ../rules/comic { Page }
import ../rules/props { Force }
import ../rules/ring { Detail, Spot }
import ./timing { impact, launch, out_and_back, progress, seconds_per_beat }

// This is how low his feet get before a rescue meets them.
pub const catch_y = wire_y + 90.0

// A prop starts at `detail`, hits the point `strike`, and ends up on `stop`.
pub data Turn { detail: Detail, strike: Point, stop: Spot, has_hit: Bool }

// Returns where a prop that's standing on a spot gets hit by a force.
pub fn strike_on(spot: Spot, force: Force, from_x: F64) -> Point {
  near_side = -direction(from_x, spot_x(spot))
  on_floor(spot) + if force == :push { Point(near_side * 32.0, -40) } else { Point(0, -78) }
}

pub fn turns(page: Page) -> List<Turn> {
  links = page.accident.links
  List.filled_by(links.size, i => {
    detail = links[i].detail
    next = links.get(i + 1)?.detail
    stop = page.leftovers.spots.get(detail.prop) else panic("no prop leaves the ring")
    strike = match next {
      some(target) => strike_on(target.spot, detail.prop.gives, spot_x(detail.spot))
      none => last_strike(page, detail)
    }

    Turn { detail, strike, stop, has_hit: next is not none or page.is_saved() }
  })
}

// The last prop gets to him, or gets there but not high enough, or has nowhere to go.
fn last_strike(page: Page, detail: Detail) -> Point {
  fall_x = spot_x(page.setup.stumble.falls_at)
  toward = direction(spot_x(detail.spot), fall_x)
  match page.verdict {
    :saved => Point(fall_x, catch_y)
    :too_short | :repeated => Point(fall_x, floor_y - 90.0)
    :fizzled if detail.prop.gives == :push => on_floor(detail.spot) + Point(toward * 58.0, -40)
    :fizzled => on_floor(detail.spot) + Point(toward * 24.0, -130)
  }
}

// Returns the prop as it is `time` beats after its turn began, which may be negative.
pub fn Turn.figure(self, time: F64, seconds: F64) -> Figure {
  if time < impact - 1.0 { return resting(@detail, seconds) }
  if time >= 1.0 { return resting(Detail { ..@detail, spot: @stop }, seconds) }

  home = on_floor(@detail.spot)
  facing = direction(home.x, @strike.x)
  wiggle = (time * seconds_per_beat * 30.0).sin()
  figure = Figure { prop: @detail.prop, at: home, facing, is_set_off: true, wiggle }
  if time < launch { return figure }
  if not @detail.prop.travels { return Figure { ..figure, stretch: @stretch(time, facing) } }
  at = @place(time, facing)
  Figure { ..figure, at, roll: (at.x - home.x) * facing / 40.0 }
}

fn Turn.place(self, time: F64, facing: F64) -> Point {
  (home, stop) = (on_floor(@detail.spot), on_floor(@stop))
  (contact, lift) = match @detail.prop.gives {
    :push => (Point(@strike.x - facing * 38.0, floor_y), 0.0)
    :fright => (stop, if @detail.prop == :balloon { 90.0 } else { 0.0 })
    // It lands on a prop with its feet, but meets him with its head.
    :bounce if @strike.y < floor_y - 80.0 => (@strike.raised(-66), 50.0)
    :bounce => (@strike, 120.0)
  }

  if time < impact {
    return Arc { from: home, to: contact, lift }.at(progress(time, launch, impact))
  }

  hop = if @detail.prop.gives == :bounce { 55.0 } else { 0.0 }
  Arc { from: contact, to: stop, lift: hop }.at(progress(time, impact + 0.05, 1))
}

fn Turn.stretch(self, time: F64, facing: F64) -> List<Point> {
  to = @strike - on_floor(@detail.spot)
  part = out_and_back(time)
  lift = if to.y < -80.0 { 50.0 } else { 130.0 }
  match @detail.prop {
    :mop => [Arc { from: Point(facing * 9.0, -92), to, lift: 40 }.at(part)]
    :jack => Arc { from: Point(0, -46), to, lift }.points(part, 32)
    :elephant => Arc { from: Point(facing * 42.0, -100), to, lift }.points(part, 16)
    else => []
  }
}
