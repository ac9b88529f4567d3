// Decides whether an accident saves the clown, and picks the one that the page will draw.
import ./accident { Accident, every_accident, is_among, is_left_over, none_is_missed }
import ./props { Edition, Prop }
import ./ring { Detail, Nudge, Ring, Spot, distance }

// He sets something off, staggers along the wire, and tips over at `falls_at`. It takes a chain of
// at least `need` props to knock him back up.
pub data Stumble { start: Nudge, falls_at: Spot, need: Int }

pub type Verdict = fizzled | too_short | repeated | saved

// Only a prop's bounce goes as high as the wire.
pub fn can_catch(detail: Detail, falls_at: Spot) -> Bool {
  detail.prop.gives == :bounce and distance(detail.spot, falls_at) <= detail.prop.reach
}

fn reaches_him(accident: Accident, stumble: Stumble) -> Bool {
  accident.links.last() is some(last) and can_catch(last.detail, stumble.falls_at)
}

// `spent` has the chains that have saved him before.
pub fn judge(accident: Accident, stumble: Stumble, spent: [List<Prop>]) -> Verdict {
  claim is_verdict_on(result, accident, stumble, spent)

  if not reaches_him(accident, stumble) { return :fizzled }
  if accident.links.size < stumble.need { return :too_short }
  if spent.has(accident.chain()) { :repeated } else { :saved }
}

spec fn gets_to_him(accident: Accident, stumble: Stumble) -> Bool {
  last = accident.links.last()?.detail else return false
  last.prop.gives == :bounce
    and last.spot - last.prop.reach <= stumble.falls_at <= last.spot + last.prop.reach
}

pub spec fn is_rescue(accident: Accident, stumble: Stumble, spent: [List<Prop>]) -> Bool {
  gets_to_him(accident, stumble)
    and accident.links.size >= stumble.need
    and not spent.has(accident.chain())
}

spec fn is_repeat(accident: Accident, stumble: Stumble, spent: [List<Prop>]) -> Bool {
  gets_to_him(accident, stumble)
    and accident.links.size >= stumble.need
    and spent.has(accident.chain())
}

// The reason that's given for a miss is the true one.
pub spec fn is_verdict_on(
  verdict: Verdict,
  accident: Accident,
  stumble: Stumble,
  spent: [List<Prop>],
) -> Bool {
  match verdict {
    :saved => is_rescue(accident, stumble, spent)
    :repeated => is_repeat(accident, stumble, spent)
    :too_short => gets_to_him(accident, stumble) and accident.links.size < stumble.need
    :fizzled => not gets_to_him(accident, stumble)
  }
}

// Says whether `a` is to be drawn in place of `b`.
pub spec fn beats(a: Accident, b: Accident, stumble: Stumble, spent: [List<Prop>]) -> Bool {
  if is_rescue(a, stumble, spent) != is_rescue(b, stumble, spent) {
    return is_rescue(a, stumble, spent)
  }

  if is_repeat(a, stumble, spent) != is_repeat(b, stumble, spent) {
    return is_repeat(a, stumble, spent)
  }

  if gets_to_him(a, stumble) and not gets_to_him(b, stumble) {
    return b.links.size < a.links.size + 2
  }

  if gets_to_him(b, stumble) and not gets_to_him(a, stumble) {
    return a.links.size >= b.links.size + 2
  }

  if a.links.size != b.links.size { return a.links.size > b.links.size }
  forks_left(a, b)
}

// At the first link where they differ, the prop in `a` stands further left.
spec fn forks_left(a: Accident, b: Accident) -> Bool {
  any fork in 0..min(a.links.size, b.links.size) {
    a.links[fork].detail.spot < b.links[fork].detail.spot
      and every i in 0..fork { a.links[i].detail.spot == b.links[i].detail.spot }
  }
}

// Returns the longest rescue if there is one, and otherwise the nearest miss.
pub fn best_accident(
  earlier: Ring,
  stumble: Stumble,
  spent: [List<Prop>],
  edition: Edition,
) -> Accident {
  claim identical(result.earlier, earlier) and result.start == stumble.start
  claim result.edition == edition
  claim every other: Accident {
    if other.begins_like(result) and is_rescue(other, stumble, spent) {
      is_rescue(result, stumble, spent) and result.links.size >= other.links.size
    }
  }

  claim every other: Accident {
    if other.begins_like(result) { not beats(other, result, stumble, spent) }
  }

  accidents = every_accident(earlier, stumble.start, edition)
  prove every other: Accident {
    if identical(other.earlier, earlier)
        and other.start == stumble.start
        and other.edition == edition {
      is_among(other, accidents)
    }
  } by {
    none_is_missed(other)
  }

  var best = 0, best_merit = merit(judge(accidents[0], stumble, spent), accidents[0].links.size)
  for i, accident in accidents {
    invariant best_merit
      == merit(judge(accidents[best], stumble, spent), accidents[best].links.size)
    invariant every other in accidents[..i] { not beats(other, accidents[best], stumble, spent) }

    own_merit = merit(judge(accident, stumble, spent), accident.links.size)
    is_better = own_merit > best_merit
      or (own_merit == best_merit and is_further_left(accident, accidents[best]))
    prove is_better == beats(accident, accidents[best], stumble, spent)
    if is_better {
      prove every other in accidents[..i] { not beats(other, accident, stumble, spent) } by {
        beats_is_transitive(other, accident, accidents[best], stumble, spent)
      }

      (best, best_merit) = (i, own_merit)
    }
  }

  accidents[best]
}

fn is_further_left(a: Accident, b: Accident) -> Bool {
  claim result == forks_left(a, b)

  for i in 0..min(a.links.size, b.links.size) {
    (own, other) = (a.links[i].detail.spot, b.links[i].detail.spot)
    if own != other { return own < other }
  }

  false
}

proof fn beats_is_transitive(
  a: Accident,
  b: Accident,
  c: Accident,
  stumble: Stumble,
  spent: [List<Prop>],
) {
  claim if beats(a, b, stumble, spent) and beats(b, c, stumble, spent) {
    beats(a, c, stumble, spent)
  }
}

// Among misses, a repeat has the most to teach. Otherwise the longer is more fun to watch, though
// getting as far as the clown counts for a little more than one link.
fn merit(verdict: Verdict, links: Size) -> (Int, Int) {
  match verdict {
    :saved => (2, links)
    :repeated => (1, links)
    :too_short => (0, 2 * Int(links) + 3)
    :fizzled => (0, 2 * Int(links))
  }
}

// Returns where everything ends up. The last prop only sets out if it can get to him.
pub fn leftovers(accident: Accident, stumble: Stumble) -> Ring {
  claim is_left_over(result, accident.earlier, accident.links)
  claim match accident.links.last() {
    some(last) if gets_to_him(accident, stumble) =>
      identical(result, last.ring.after_acting(last.detail.prop, stumble.falls_at))
    some(last) => identical(result, last.ring)
    none => identical(result, accident.earlier)
  }

  match accident.last_prop() {
    some(prop) if reaches_him(accident, stumble) =>
      accident.ring().after_acting(prop, stumble.falls_at)
    else => accident.ring()
  }
}
