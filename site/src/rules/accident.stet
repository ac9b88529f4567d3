// An accident is a chain of props, each set off by the one before. Only this file can make one, and
// the claims on the type hold for all of them, so no search can come up with a chain that cheats.
import ./props { Edition, Prop }
import ./ring { Detail, Nudge, Ring }

// One prop being set off, and the ring as it stands at that moment.
pub data Link { detail: Detail, ring: Ring }

pub type Accident {
  pub readonly edition: Edition,
  pub readonly earlier: Ring,
  pub readonly start: Nudge,
  pub readonly links: List<Link>,
}
  // Each prop was shown in the earlier panel, and is still on that spot when its turn comes.
  claim every link in @links { @earlier.shows(link.detail) and link.ring.shows(link.detail) }
  // No prop takes two turns.
  claim every later in 0..@links.size {
    every sooner in 0..later { @links[sooner].detail.prop != @links[later].detail.prop }
  }
  // Each link follows from the one before, and the first from the stumble.
  claim if @links.size > 0 { opens(@earlier, @start, @links[0], @edition) }
  claim every i in 1..@links.size { follows(@links[i - 1], @links[i], @edition) }
  // Nothing appears or vanishes along the way, and only a traveler that was set off moves.
  claim every i in 0..@links.size { is_left_over(@links[i].ring, @earlier, @links[..i]) }

pub spec fn is_left_over(ring: Ring, earlier: Ring, links: [Link]) -> Bool {
  every prop: Prop {
    has_traveled = prop.travels and links.any(link => link.detail.prop == prop)
    ring.has(prop) == earlier.has(prop)
      and (has_traveled or ring.spots.get(prop) == earlier.spots.get(prop))
  }
}

spec fn opens(earlier: Ring, start: Nudge, first: Link, edition: Edition) -> Bool {
  first.detail.prop.is_set_off_by(start.force, edition)
    and earlier.carries(start, first.detail.spot, none)
    and identical(first.ring, earlier)
}

spec fn follows(cause: Link, effect: Link, edition: Edition) -> Bool {
  (prop, target) = (cause.detail.prop, effect.detail)
  nudge = Nudge { force: prop.gives, from: cause.detail.spot, reach: prop.reach }
  target.prop.is_set_off_by(prop.gives, edition)
    and cause.ring.carries(nudge, target.spot, prop)
    and identical(effect.ring, cause.ring.after_acting(prop, target.spot))
}

// Returns the accident in which he has stumbled, and nothing else has happened yet.
pub fn Accident.new(take earlier: Ring, start: Nudge, edition: Edition) -> Accident {
  claim identical(result.earlier, earlier) and result.start == start and result.links.is_empty()
  claim result.edition == edition

  Accident { edition, earlier, start, links: [] }
}

// Lists the props in the order that they're set off. Two accidents are the same chain if these are
// equal, wherever the props stand.
pub fn Accident.chain(self) -> List<Prop> {
  claim result.size == @links.size and every i, link in @links { result[i] == link.detail.prop }

  @links.map(link => link.detail.prop)
}

// Returns the force that's looking for something to set off next.
pub fn Accident.nudge(self) -> Nudge { @links.last()?.detail.nudge() else @start }

// Returns the ring as it stands when the last prop is set off.
pub fn Accident.ring(self) -> Ring {
  claim identical(result, if @links.is_empty() { @earlier } else { @links[@links.size - 1].ring })

  @links.last()?.ring else @earlier
}

pub fn Accident.last_prop(self) -> Prop? { @links.last()?.detail.prop }

pub fn Accident.can_set_off(self, detail: Detail) -> Bool {
  @earlier.shows(detail)
    and @ring().shows(detail)
    and @links.all(link => link.detail.prop != detail.prop)
    and detail.prop.is_set_off_by(@nudge().force, @edition)
    and @ring().carries(@nudge(), detail.spot, @last_prop())
}

pub fn Accident.then(self, detail: Detail) -> Accident {
  require @can_set_off(detail)

  ring = match @last_prop() {
    some(prop) => @ring().after_acting(prop, detail.spot)
    none => @earlier
  }

  Accident { ..self, links: @links + [Link { detail, ring }] }
}

// Lists every way for the accident to go one link further.
fn Accident.sequels(self) -> List<Accident> {
  claim every sequel in result { sequel.is_sequel_of(self) }
  claim every other: Accident {
    if other.is_sequel_of(self) { is_among(other, result) }
  }

  var sequels = List<Accident>()
  details = @earlier.details()
  for i, detail in details {
    invariant every other: Accident {
      if other.is_sequel_of(self) and details[..i].has(other.links[@links.size].detail) {
        is_among(other, sequels)
      }
    }

    prove every other: Accident {
      if other.is_sequel_of(self) { @can_set_off(other.links[@links.size].detail) }
    } by {
      if other.is_sequel_of(self) { last_link_is_allowed(self, other) }
    }

    if @can_set_off(detail) { sequels.push(@then(detail)) }
  }

  sequels
}

// Lists every accident that a stumble could lead to, the shortest first.
pub fn every_accident(earlier: Ring, start: Nudge, edition: Edition) -> List<Accident> {
  claim terminates
  claim every accident in result { accident.begins_like(Accident(earlier, start, edition)) }
  claim is_among(Accident(earlier, start, edition), result)
  claim every accident in result {
    every other: Accident {
      if other.is_sequel_of(accident) { is_among(other, result) }
    }
  }

  // Each round makes the accidents of the round before one link longer.
  var found: List<Accident> = [Accident(earlier, start, edition)]
  var explored = 0, length = 0
  while explored < found.size {
    invariant every i in explored..found.size { found[i].links.size == length }
    decreases Prop.all.size - length

    proof runs_out_of_props(found[explored])
    round_end = found.size
    while explored < round_end {
      invariant every i in explored..found.size {
        found[i].links.size == if i < round_end { length } else { length + 1 }
      }

      sequels = found[explored].sequels()
      found.append(sequels)
      explored += 1
    }

    length += 1
  }

  found
}

// No prop takes two turns, so an accident can't go on forever.
proof fn runs_out_of_props(accident: Accident) {
  claim accident.links.size <= Prop.all.size

  pigeonhole_in_range(accident.chain(), prop => Int(prop), 0, Prop.all.size)
}

// The search is complete: any accident that keeps the claims on its type is among those it lists.
pub proof fn none_is_missed(accident: Accident) {
  claim is_among(accident, every_accident(accident.earlier, accident.start, accident.edition))
  decreases accident.links.size

  if accident.links.size > 0 {
    shorter = Accident { ..accident, links: accident.links[..accident.links.size - 1] }
    none_is_missed(shorter)
  }
}

proof fn last_link_is_allowed(shorter: Accident, longer: Accident) {
  require longer.is_sequel_of(shorter)
  claim shorter.can_set_off(longer.links[shorter.links.size].detail)

  prove every i in 0..shorter.links.size { identical(shorter.links[i], longer.links[i]) }
}

pub spec fn is_among(accident: Accident, accidents: [Accident]) -> Bool {
  any other in accidents { identical(other, accident) }
}

pub spec fn Accident.begins_like(self, other: Accident) -> Bool {
  identical(@earlier, other.earlier) and @start == other.start and @edition == other.edition
}

pub spec fn Accident.is_sequel_of(self, other: Accident) -> Bool {
  @begins_like(other)
    and @links.size == other.links.size + 1
    and identical(@links[..other.links.size], other.links[..])
}
