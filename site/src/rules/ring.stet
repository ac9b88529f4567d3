// The floor of the circus ring: a row of numbered spots, and the props that stand on them.
import ./props { Force, Prop }

pub const spot_count = 10

pub type Spot = Int where 1 <= it <= spot_count

// One prop on one spot, which is what a reader adds to a panel.
pub data Detail { prop: Prop, spot: Spot }

// A force on its way out from a spot.
pub data Nudge { force: Force, from: Spot, reach: Int }

pub type Ring { pub readonly spots: Map<Prop, Spot> }
  // No two props ever share a spot.
  claim every prop, spot in @spots {
    every other, other_spot in @spots { prop == other or spot != other_spot }
  }

pub fn distance(a: Spot, b: Spot) -> Int {
  claim result == max(a, b) - min(a, b)

  (a - b).abs()
}

pub fn Detail.nudge(self) -> Nudge {
  Nudge { force: @prop.gives, from: @spot, reach: @prop.reach }
}

pub fn Ring.empty() -> Ring {
  claim result.spots.size == 0

  Ring { spots: Map() }
}

// Returns a ring with these details, leaving out any that doesn't fit beside the earlier ones.
pub fn Ring.of(details: [Detail]) -> Ring {
  claim every detail: Detail {
    if result.shows(detail) { details.has(detail) }
  }

  claim every detail in details { result.shows(detail) or has_rival(detail, details) }

  var ring = Ring.empty()
  for i, detail in details {
    invariant every tried in details[..i] { ring.shows(tried) or has_rival(tried, details) }

    prove every prop, spot in ring.spots { details.has(Detail { prop, spot }) }

    if ring.has_room_for(detail) { ring.add(detail) }
  }

  ring
}

// Another of the details has the same prop or the same spot.
spec fn has_rival(detail: Detail, details: [Detail]) -> Bool {
  any other in details { (other.prop == detail.prop) != (other.spot == detail.spot) }
}

pub fn Ring.has(self, prop: Prop) -> Bool {
  claim result == (@spots.get(prop) is not none)

  @spots.has(prop)
}

pub fn Ring.shows(self, detail: Detail) -> Bool {
  claim result == any prop, spot in @spots { prop == detail.prop and spot == detail.spot }

  @spots.get(detail.prop) == detail.spot
}

pub fn Ring.is_free(self, spot: Spot) -> Bool {
  claim result == every prop: Prop { @spots.get(prop) != spot }

  @spots.all((_, taken) => taken != spot)
}

// Returns the nearest free spot, and the left of two that are as near. It's none if the ring is
// full.
pub fn Ring.free_spot_near(self, wanted: Spot) -> Spot? {
  claim match result {
    some(spot) => @is_nearest_free(spot, wanted)
    none => every spot: Spot { not @is_free(spot) }
  }

  var nearest: Spot? = none
  for spot in 1..=spot_count {
    is_nearer = if nearest is some(best) {
      distance(spot, wanted) < distance(best, wanted)
    } else {
      true
    }

    if is_nearer and @is_free(spot) { nearest = spot }
  }

  nearest
}

pub spec fn Ring.is_nearest_free(self, spot: Spot, wanted: Spot) -> Bool {
  @is_free(spot) and every other: Spot {
    (gap, other_gap) = (distance(spot, wanted), distance(other, wanted))
    not @is_free(other) or gap < other_gap or (gap == other_gap and spot <= other)
  }
}

pub fn Ring.prop_at(self, spot: Spot) -> Prop? {
  claim every prop: Prop { (result == prop) == (@spots.get(prop) == spot) }

  Prop.all.first_where(prop => @spots.get(prop) == spot)
}

// Lists what's in the ring from left to right.
pub fn Ring.details(self) -> List<Detail> {
  claim every detail in result { @shows(detail) }
  claim every prop, spot in @spots { result.has(Detail { prop, spot }) }

  @spots.map((prop, spot) => Detail { prop, spot }).sorted_by(detail => detail.spot)
}

pub fn Ring.has_room_for(self, detail: Detail) -> Bool {
  claim result == every prop, spot in @spots { prop != detail.prop and spot != detail.spot }

  not @has(detail.prop) and @is_free(detail.spot)
}

pub fn Ring.add(edit self, detail: Detail) {
  require @has_room_for(detail)
  claim @shows(detail)
  claim every prop: Prop {
    prop == detail.prop or @spots.get(prop) == (old @spots).get(prop)
  }

  @spots[detail.prop] = detail.spot
}

// Says whether a nudge gets as far as a spot. A push stops at the first prop in its way, apart from
// the `sender`, which is the prop that gave it.
pub fn Ring.carries(self, nudge: Nudge, to: Spot, sender: Prop?) -> Bool {
  spec is_in_reach = nudge.from - nudge.reach <= to <= nudge.from + nudge.reach
  spec is_clear = every prop, spot in @spots {
    prop == sender or not (nudge.from <= spot < to or to < spot <= nudge.from)
  }

  claim result == (is_in_reach and (nudge.force != :push or is_clear))

  (low, high) = (min(nudge.from, to), max(nudge.from, to))
  is_blocked = @spots.any((prop, spot) => prop != sender and spot != to and low <= spot <= high)
  distance(nudge.from, to) <= nudge.reach and not (nudge.force == :push and is_blocked)
}

// Returns the ring after a prop has acted on the spot `toward`. A prop that travels stops on the
// free spot that's nearest to there, and of two that are as near, on the one nearer to its start.
pub fn Ring.after_acting(self, prop: Prop, toward: Spot) -> Ring {
  claim every other: Prop { result.has(other) == @has(other) }
  claim every other: Prop {
    (other == prop and prop.travels) or result.spots.get(other) == @spots.get(other)
  }

  claim if prop.travels
      and @spots.get(prop) is some(start)
      and result.spots.get(prop) is some(stop) {
    every spot: Spot {
      if spot == start or @is_free(spot) { is_as_good(stop, spot, start, toward) }
    }
  }

  start = @spots.get(prop) else return self
  if not prop.travels { return self }

  var stop = start
  for spot in 1..=spot_count {
    invariant stop == start or @is_free(stop)
    invariant every tried: Spot {
      if tried == start or (tried < spot and @is_free(tried)) {
        is_as_good(stop, tried, start, toward)
      }
    }

    is_nearer = (distance(spot, toward), distance(spot, start))
      < (distance(stop, toward), distance(stop, start))
    if @is_free(spot) and is_nearer { stop = spot }
  }

  var spots = @spots
  spots[prop] = stop
  Ring { spots }
}

spec fn is_as_good(stop: Spot, other: Spot, start: Spot, toward: Spot) -> Bool {
  if distance(stop, toward) == distance(other, toward) {
    stop == other or distance(stop, start) < distance(other, start)
  } else {
    distance(stop, toward) < distance(other, toward)
  }
}
