// Finds a change to an earlier page that helps, when nothing can save him on the undrawn one.
import ./changes { changed, first_lost_rescue, keeps_rescues }
import ./comic { Comic }
import ./props { Prop }
import ./prospects { can_be_saved, details_of, is_doomed, is_undrawn_page_doomed, saves }
import ./ring { Detail }

// Returns a way out on the page with this index, using the first of these props that makes one, on
// the leftmost spot that does. There's none unless the undrawn page needs one.
pub fn way_out(comic: Comic, index: Int, props: [Prop]) -> Detail? {
  claim terminates
  claim never panics
  claim if result is some(detail) { props.has(detail.prop) and is_way_out(comic, index, detail) }
  claim every other: Detail {
    if props.has(other.prop) and is_way_out(comic, index, other) {
      result is some(detail)
        and (Int(detail.prop) < Int(other.prop)
          or (detail.prop == other.prop and detail.spot <= other.spot))
    }
  }

  page = try comic.pages.get(index)
  if can_be_saved(try comic.setup()) { return none }
  ways = details_of(props)
    .filter(detail => saves(page.setup, detail) and frees_undrawn_page(comic, index, detail))
  prove every other: Detail {
    if props.has(other.prop) and is_way_out(comic, index, other) { ways.has(other) }
  } by {
    if props.has(other.prop) and is_way_out(comic, index, other) {
      prove saves(page.setup, other)
      prove frees_undrawn_page(comic, index, other)
    }
  }

  ways.min_by(detail => (Int(detail.prop), detail.spot))
}

// Says whether a change loses no rescue, and lets some detail save him on the undrawn page.
fn frees_undrawn_page(comic: Comic, index: Int, detail: Detail) -> Bool {
  claim result
    == (changed(comic, index, detail) is some(after) and is_undrawn_page_freed(comic, after, index))

  redrawn = changed(comic, index, detail) else return false
  first_lost_rescue(comic, redrawn, index) is none
    and redrawn.setup() is some(next)
    and can_be_saved(next)
}

// The rest is for the claims. It says what the code above must do, and is kept apart from it.

// Nothing can save him on the undrawn page. This change saves him on its own page, loses no later
// rescue, and lets some detail save him on the undrawn one.
pub spec fn is_way_out(comic: Comic, index: Int, detail: Detail) -> Bool {
  after = changed(comic, index, detail) else return false
  is_undrawn_page_doomed(comic)
    and after.pages[index].verdict == :saved
    and is_undrawn_page_freed(comic, after, index)
}

// Some detail can now save him on the undrawn page, and no rescue after this index was lost.
spec fn is_undrawn_page_freed(before: Comic, after: Comic, index: Int) -> Bool {
  keeps_rescues(before, after, index + 1, before.pages.size)
    and after.setup() is some(freed)
    and not is_doomed(freed)
}

pub spec fn has_way_out(comic: Comic, index: Int) -> Bool {
  any detail: Detail { is_way_out(comic, index, detail) }
}

// The prop makes a way out on this page, and none before it in the prop box does.
pub spec fn is_first_way_out(comic: Comic, index: Int, prop: Prop) -> Bool {
  (any detail: Detail { detail.prop == prop and is_way_out(comic, index, detail) })
    and every other: Detail {
      Int(other.prop) >= Int(prop) or not is_way_out(comic, index, other)
    }
}
