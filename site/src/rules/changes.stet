// Changes one page of a comic, and works out the later ones afresh.
import ./comic { Comic, Page }
import ./props { Prop }
import ./ring { Detail, Ring, Spot, spot_count }

// Returns none if there's no such page, or no room for the detail on it.
pub fn changed(comic: Comic, index: Int, detail: Detail) -> Comic? {
  claim terminates
  claim never panics
  claim (result is not none)
    == (comic.pages.get(index) is some(page) and page.setup.ring.has_room_for(detail))

  // No page is lost, and the earlier ones are untouched.
  claim if result is some(after) {
    after.edition == comic.edition
      and after.show == comic.show
      and after.pages.size == comic.pages.size
      and every i in 0..index { identical(after.pages[i], comic.pages[i]) }
  }

  // The page is the very one that Peek shows for this detail.
  claim if result is some(after) {
    identical(some(after.pages[index]), comic.pages[index].setup.page_with(detail))
  }

  // Each later page keeps its own detail, as nearly as it can.
  claim if result is some(after) {
    every i in index + 1..comic.pages.size {
      is_carried_over(
        comic.pages[i].detail,
        after.pages[i],
        detail.prop,
        comic.pages[index].detail.prop,
      )
    }
  }

  given_up = try comic.pages.get(index)?.detail.prop
  var redrawn = comic.up_to(index)
  if not redrawn.add(detail) { return none }
  for i in index + 1..comic.pages.size {
    invariant redrawn.edition == comic.edition and redrawn.show == comic.show
    invariant redrawn.pages.size == i
    invariant every earlier in 0..index { identical(redrawn.pages[earlier], comic.pages[earlier]) }
    invariant redrawn.pages[index].detail == detail
    invariant identical(redrawn.pages[index].setup, comic.pages[index].setup)
    invariant every done in index + 1..i {
      is_carried_over(comic.pages[done].detail, redrawn.pages[done], detail.prop, given_up)
    }

    invariant is_swapped(
      comic.pages[i - 1].leftovers,
      redrawn.pages[i - 1].leftovers,
      detail.prop,
      given_up,
    )

    page = comic.pages[i]
    ring = redrawn.setup()?.ring else panic("the story ends no sooner than it did")
    prop = if page.detail.prop == detail.prop { given_up } else { page.detail.prop }
    prove not ring.has(prop)
    proof has_a_free_spot(page.setup.ring, ring, detail.prop, given_up, page.detail.spot)
    spot = ring.free_spot_near(page.detail.spot) else panic("the ring is no fuller than it was")
    if not redrawn.add(Detail { prop, spot }) { panic("no prop is added twice") }
  }

  redrawn
}

// Returns the index of the first page after this one whose rescue has become a fall.
pub fn first_lost_rescue(before: Comic, after: Comic, index: Int) -> Int? {
  require 0 <= index and before.pages.size == after.pages.size
  claim keeps_rescues(before, after, index + 1, result else before.pages.size)
  claim if result is some(lost) {
    index < lost < before.pages.size
      and before.pages[lost].verdict == :saved
      and after.pages[lost].verdict != :saved
  }

  for later in index + 1..before.pages.size {
    if before.pages[later].is_saved() and not after.pages[later].is_saved() { return later }
  }

  none
}

pub spec fn keeps_rescues(before: Comic, after: Comic, from: Int, to: Int) -> Bool {
  every i in from..to {
    before.pages[i].verdict != :saved or after.pages[i].verdict == :saved
  }
}

spec fn is_carried_over(own: Detail, page: Page, taken: Prop, given_up: Prop) -> Bool {
  page.detail.prop == (if own.prop == taken { given_up } else { own.prop })
    and page.setup.ring.is_nearest_free(page.detail.spot, own.spot)
}

// The new ring has the old one's props, with `taken` in place of `given_up` and the other way
// round.
spec fn is_swapped(before: Ring, after: Ring, taken: Prop, given_up: Prop) -> Bool {
  before.has(given_up)
    and every prop: Prop { after.has(prop) == before.has(swap(prop, taken, given_up)) }
}

spec fn swap(prop: Prop, a: Prop, b: Prop) -> Prop {
  if prop == a { b } else if prop == b { a } else { prop }
}

// If the new ring were full, its props would have filled the old one too.
proof fn has_a_free_spot(before: Ring, after: Ring, taken: Prop, given_up: Prop, was_free: Spot) {
  require is_swapped(before, after, taken, given_up) and before.is_free(was_free)
  claim any spot: Spot { after.is_free(spot) }

  if every spot: Spot { not after.is_free(spot) } {
    pigeonhole_in_range(range_list(0, spot_count + 1), spot => {
      if Spot.of(spot) is some(real) and after.prop_at(real) is some(prop) {
        before.spots.get(swap(prop, taken, given_up)) else 0
      } else {
        was_free
      }
    }, 1, spot_count + 1)
  }
}
