// What Hint has to say.
import ./changes { changed }
import ./comic { Comic, Setup }
import ./props { Prop }
import ./rescue { is_rescue }
import ./ring { Detail, Spot, spot_count }
import ./story { page_count }

// What a detail that saves him would cost on a later page.
pub type Warning = next_page_doomed | rescue_lost(index: Int) | undrawn_page_doomed(index: Int)

// What a press of Hint has to say.
pub type Advice =
  | keep(detail: Detail, warning: Warning?)
  | place(detail: Detail)
  | pick(prop: Prop)
  | go_back(index: Int, prop: Prop)
  | give_up(should_plan_ahead: Bool)

// Advises on the page with this index, which is being changed or is the first undrawn one. It
// leaves a detail that works as it is. Otherwise it gives away half of one: a spot for the prop in
// hand if it has one that works, or else a prop, which may have to be for an earlier page.
pub fn advise(comic: Comic, index: Int, held: Prop?, spot: Spot?) -> Advice {
  require 0 <= index <= comic.pages.size and index < page_count
  claim terminates
  claim never panics

  spec start = comic.setup_at(index)

  // A right answer is never taken away, and nor is a prop that could be part of one.
  claim every detail: Detail {
    if held == detail.prop and saves(start, detail) {
      result is :keep(_, _) or (spot != detail.spot and result is :place(_))
    }
  }

  // Whatever it says is true.
  claim match result {
    :keep(detail, warning) => held == detail.prop
      and spot == detail.spot
      and saves(start, detail)
      and is_first_warning(warning, comic, index, detail)
    :place(detail) => held == detail.prop and saves(start, detail)
    :pick(prop) => any detail: Detail { detail.prop == prop and saves(start, detail) }
    :go_back(_, _) | :give_up(_) => is_doomed(start)
  }

  // A detail that it approves with no warning costs her no rescue on any page.
  claim if result is :keep(detail, none) and changed(comic, index, detail) is some(after) {
    every i, page in comic.pages { not page.is_saved() or after.pages[i].is_saved() }
  }

  // It has her plan ahead exactly if the story goes on, whatever she puts on this page.
  claim every detail: Detail {
    if result is :give_up(should_plan_ahead) and start.page_with(detail) is some(page) {
      should_plan_ahead == (page.next_setup() is not none)
    }
  }

  // It sends her back only from the undrawn page, to the latest way out, and whenever there is one.
  claim if result is :go_back(earlier, prop) {
    index == comic.pages.size
      and is_first_way_out(comic, earlier, prop)
      and every later in earlier + 1..index { not has_way_out(comic, later) }
  }

  claim if result is :give_up(_) and index == comic.pages.size {
    every earlier in 0..index { not has_way_out(comic, earlier) }
  }

  // Going back as it says needn't cost her a rescue on any page.
  claim if result is :go_back(earlier, prop) {
    any detail: Detail {
      detail.prop == prop
        and changed(comic, earlier, detail) is some(after)
        and every i, page in comic.pages { not page.is_saved() or after.pages[i].is_saved() }
    }
  }

  // What it picks on a page that's being changed is a way out, if it can be.
  claim if result is :pick(prop) and has_way_out(comic, index) {
    is_first_way_out(comic, index, prop)
  }

  claim every way: Detail {
    if result is :place(detail) and way.prop == detail.prop and is_way_out(comic, index, way) {
      is_way_out(comic, index, detail) and detail.spot <= way.spot
    }
  }

  setup = comic.setup_at(index)
  if held is some(prop) {
    draft = spot.map(it => Detail { prop, spot: it })
    if draft is some(detail) and saves(setup, detail) {
      return :keep(detail, warning_for(comic, index, detail))
    }

    if (way_out(comic, index, [prop]) else saving_detail(setup, [prop])) is some(detail) {
      return :place(detail)
    }
  }

  if (way_out(comic, index, Prop.all) else saving_detail(setup, Prop.all)) is some(detail) {
    return :pick(detail.prop)
  }

  has_later_page = index + 1 < page_count
  if index < comic.pages.size { return :give_up(has_later_page) }
  for earlier in reverse 0..index {
    if way_out(comic, earlier, Prop.all) is some(detail) { return :go_back(earlier, detail.prop) }
  }

  :give_up(has_later_page)
}

// The warning is true, and none that comes before it is. With no warning, none is true.
spec fn is_first_warning(warning: Warning?, comic: Comic, index: Int, detail: Detail) -> Bool {
  if dooms_next_page(comic.setup_at(index), detail) { return warning == :next_page_doomed }
  after = changed(comic, index, detail) else return warning is none
  match warning {
    some(:next_page_doomed) => false
    some(:rescue_lost(lost)) => index < lost < comic.pages.size
      and comic.pages[lost].verdict == :saved
      and after.pages[lost].verdict != :saved
      and keeps_rescues(comic, after, index + 1, lost)
    some(:undrawn_page_doomed(undrawn)) => undrawn == comic.pages.size
      and is_undrawn_page_doomed(after)
      and keeps_rescues(comic, after, index + 1, comic.pages.size)
    none =>
      not is_undrawn_page_doomed(after) and keeps_rescues(comic, after, index + 1, comic.pages.size)
  }
}

spec fn keeps_rescues(before: Comic, after: Comic, from: Int, to: Int) -> Bool {
  every i in from..to {
    before.pages[i].verdict != :saved or after.pages[i].verdict == :saved
  }
}

// Returns the first warning that's true of this detail on the page with this index.
fn warning_for(comic: Comic, index: Int, detail: Detail) -> Warning? {
  require 0 <= index <= comic.pages.size and index < page_count
  require comic.setup_at(index).ring.has_room_for(detail)
  claim is_first_warning(result, comic, index, detail)

  if not spares_next_page(comic.setup_at(index), detail) { return :next_page_doomed }

  // The undrawn page has no drawn ones after it to change.
  redrawn = try changed(comic, index, detail)
  if first_lost_rescue(comic, redrawn, index) is some(lost) { return :rescue_lost(lost) }
  if can_be_saved(try redrawn.setup()) { none } else { :undrawn_page_doomed(comic.pages.size) }
}

// Returns the index of the first page after this one whose rescue has become a fall.
fn first_lost_rescue(before: Comic, after: Comic, index: Int) -> Int? {
  require 0 <= index and before.pages.size == after.pages.size
  claim keeps_rescues(before, after, index + 1, result else before.pages.size)
  claim if result is some(lost) {
    index < lost < before.pages.size
      and before.pages[lost].verdict == :saved
      and after.pages[lost].verdict != :saved
  }

  for later in index + 1..before.pages.size {
    if before.pages[later].is_saved() and not after.pages[later].is_saved() { return later }
  }

  none
}

// Nothing can save him on the undrawn page. This change saves him on its own page, loses no later
// rescue, and lets some detail save him on the undrawn one.
spec fn is_way_out(comic: Comic, index: Int, detail: Detail) -> Bool {
  after = changed(comic, index, detail) else return false
  is_undrawn_page_doomed(comic)
    and after.pages[index].verdict == :saved
    and is_undrawn_page_freed(comic, after, index)
}

// Some detail can now save him on the undrawn page, and no rescue after this index was lost.
spec fn is_undrawn_page_freed(before: Comic, after: Comic, index: Int) -> Bool {
  keeps_rescues(before, after, index + 1, before.pages.size)
    and after.setup() is some(freed)
    and not is_doomed(freed)
}

spec fn has_way_out(comic: Comic, index: Int) -> Bool {
  any detail: Detail { is_way_out(comic, index, detail) }
}

// The prop makes a way out on this page, and none before it in the prop box does.
spec fn is_first_way_out(comic: Comic, index: Int, prop: Prop) -> Bool {
  (any detail: Detail { detail.prop == prop and is_way_out(comic, index, detail) })
    and every other: Detail {
      Int(other.prop) >= Int(prop) or not is_way_out(comic, index, other)
    }
}

// Returns a way out on the page with this index, using the first of these props that makes one, on
// the leftmost spot that does. There's none unless the undrawn page needs one.
fn way_out(comic: Comic, index: Int, props: [Prop]) -> Detail? {
  claim terminates
  claim never panics
  claim if result is some(detail) { props.has(detail.prop) and is_way_out(comic, index, detail) }
  claim every other: Detail {
    if props.has(other.prop) and is_way_out(comic, index, other) {
      result is some(detail)
        and (Int(detail.prop) < Int(other.prop)
          or (detail.prop == other.prop and detail.spot <= other.spot))
    }
  }

  page = try comic.pages.get(index)
  if can_be_saved(try comic.setup()) { return none }
  ways = details_of(props)
    .filter(detail => saves(page.setup, detail) and frees_undrawn_page(comic, index, detail))
  prove every other: Detail {
    if props.has(other.prop) and is_way_out(comic, index, other) { ways.has(other) }
  } by {
    if props.has(other.prop) and is_way_out(comic, index, other) {
      prove saves(page.setup, other)
      prove frees_undrawn_page(comic, index, other)
    }
  }

  ways.min_by(detail => (Int(detail.prop), detail.spot))
}

// Says whether a change loses no rescue, and lets some detail save him on the undrawn page.
fn frees_undrawn_page(comic: Comic, index: Int, detail: Detail) -> Bool {
  claim result
    == (changed(comic, index, detail) is some(after) and is_undrawn_page_freed(comic, after, index))

  redrawn = changed(comic, index, detail) else return false
  first_lost_rescue(comic, redrawn, index) is none
    and redrawn.setup() is some(next)
    and can_be_saved(next)
}

// Returns a detail that saves him, using one of these props. It prefers one that leaves a way to
// save him on the next page too.
fn saving_detail(setup: Setup, props: [Prop]) -> Detail? {
  claim terminates
  claim never panics
  claim match result {
    some(detail) => props.has(detail.prop) and saves(setup, detail)
    none => every detail: Detail { not (props.has(detail.prop) and saves(setup, detail)) }
  }

  working = details_of(props).filter(detail => saves(setup, detail))
  working.first_where(detail => spares_next_page(setup, detail)) else working.first()
}

fn saves(setup: Setup, detail: Detail) -> Bool {
  claim result
    == (setup.page_with(detail) is some(page)
      and is_rescue(page.accident, setup.stumble, setup.spent))

  setup.page_with(detail)?.verdict == :saved
}

// Says whether some detail could then save him on the next page, if there is one.
fn spares_next_page(setup: Setup, detail: Detail) -> Bool {
  next = setup.page_with(detail)?.next_setup() else return true
  can_be_saved(next)
}

fn can_be_saved(setup: Setup) -> Bool {
  claim result == not is_doomed(setup)

  details_of(Prop.all).any(detail => saves(setup, detail))
}

fn details_of(props: [Prop]) -> List<Detail> {
  claim every detail: Detail { result.has(detail) == props.has(detail.prop) }

  var details = List<Detail>()
  for i, prop in props {
    for spot in 1..=spot_count {
      invariant every detail: Detail {
        details.has(detail)
          == (props[..i].has(detail.prop) or (detail.prop == prop and detail.spot < spot))
      }

      details.push(Detail { prop, spot })
    }
  }

  details
}

// Nothing can save him on this page.
spec fn is_doomed(setup: Setup) -> Bool {
  every detail: Detail { not saves(setup, detail) }
}

spec fn is_undrawn_page_doomed(comic: Comic) -> Bool {
  comic.setup() is some(undrawn) and is_doomed(undrawn)
}

spec fn dooms_next_page(setup: Setup, detail: Detail) -> Bool {
  setup.scene.page < page_count and match setup.page_with(detail)?.next_setup() {
    some(next) => is_doomed(next)
    none => true
  }
}
