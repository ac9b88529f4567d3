// Decides whether an accident saves the clown, and picks the one that the page will draw.
import ./accident { Accident, every_accident, is_among, is_left_over, none_is_missed }
import ./props { Prop }
import ./ring { Detail, Nudge, Ring, Spot, distance }

// He sets something off, staggers along the wire, and tips over at `falls_at`. It takes a chain of
// at least `need` props to knock him back up.
pub data Stumble { start: Nudge, falls_at: Spot, need: Int }

pub type Verdict = fizzled | too_short | repeated | saved

// Only a prop's bounce goes as high as the wire.
pub fn can_catch(detail: Detail, falls_at: Spot) -> Bool {
  detail.prop.gives == :bounce and distance(detail.spot, falls_at) <= detail.prop.reach
}

fn reaches_him(accident: Accident, stumble: Stumble) -> Bool {
  accident.links.last() is some(last) and can_catch(last.detail, stumble.falls_at)
}

// `spent` has the chains that have saved him before.
pub fn judge(accident: Accident, stumble: Stumble, spent: [List<Prop>]) -> Verdict {
  claim (result == :saved) == is_rescue(accident, stumble, spent)

  if not reaches_him(accident, stumble) { return :fizzled }
  if accident.links.size < stumble.need { return :too_short }
  if spent.has(accident.chain()) { :repeated } else { :saved }
}

pub spec fn is_rescue(accident: Accident, stumble: Stumble, spent: [List<Prop>]) -> Bool {
  last = accident.links.last()?.detail else return false
  last.prop.gives == :bounce
    and last.spot - last.prop.reach <= stumble.falls_at <= last.spot + last.prop.reach
    and accident.links.size >= stumble.need
    and not spent.has(accident.chain())
}

// Returns the longest rescue if there is one, and otherwise the nearest miss.
pub fn best_accident(earlier: Ring, stumble: Stumble, spent: [List<Prop>]) -> Accident {
  claim identical(result.earlier, earlier) and result.start == stumble.start
  claim every other: Accident {
    if other.begins_like(result) and is_rescue(other, stumble, spent) {
      is_rescue(result, stumble, spent) and result.links.size >= other.links.size
    }
  }

  accidents = every_accident(earlier, stumble.start)
  prove every other: Accident {
    if identical(other.earlier, earlier) and other.start == stumble.start {
      is_among(other, accidents)
    }
  } by {
    none_is_missed(other)
  }

  accidents.max_by(accident => merit(judge(accident, stumble, spent), accident.links.size))
    else panic("a stumble is always an accident by itself")
}

// Among misses, a repeat has the most to teach. Otherwise the longer is more fun to watch, though
// getting as far as the clown counts for a little more than one link.
fn merit(verdict: Verdict, links: Size) -> (Int, Int) {
  match verdict {
    :saved => (2, links)
    :repeated => (1, links)
    :too_short => (0, 2 * Int(links) + 3)
    :fizzled => (0, 2 * Int(links))
  }
}

// Returns where everything ends up. The last prop only sets out if it can get to him.
pub fn leftovers(accident: Accident, stumble: Stumble) -> Ring {
  claim is_left_over(result, accident.earlier, accident.links)
  claim every prop: Prop {
    prop == accident.last_prop() or result.spots.get(prop) == accident.ring().spots.get(prop)
  }

  match accident.last_prop() {
    some(prop) if reaches_him(accident, stumble) =>
      accident.ring().after_acting(prop, stumble.falls_at)
    else => accident.ring()
  }
}
