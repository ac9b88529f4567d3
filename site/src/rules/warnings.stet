// The warnings that Hint adds when it approves of a detail.
import ./changes { changed, first_lost_rescue, keeps_rescues }
import ./comic { Comic, Setup }
import ./prospects { can_be_saved, is_doomed, is_undrawn_page_doomed, spares_next_page }
import ./ring { Detail }
import ./story { page_count }

// What a detail that saves him would cost on a later page.
pub type Warning = next_page_doomed | rescue_lost(index: Int) | undrawn_page_doomed(index: Int)

// Returns the first warning that's true of this detail on the page with this index.
pub fn warning_for(comic: Comic, index: Int, detail: Detail) -> Warning? {
  require 0 <= index <= comic.pages.size and index < page_count
  require comic.setup_at(index).ring.has_room_for(detail)
  claim is_first_warning(result, comic, index, detail)

  if not spares_next_page(comic.setup_at(index), detail) { return :next_page_doomed }

  // The undrawn page has no drawn ones after it to change.
  redrawn = try changed(comic, index, detail)
  if first_lost_rescue(comic, redrawn, index) is some(lost) { return :rescue_lost(lost) }
  if can_be_saved(try redrawn.setup()) { none } else { :undrawn_page_doomed(comic.pages.size) }
}

// The rest is for the claims. It says what the code above must do, and is kept apart from it.

// The warning is true, and none that comes before it is. With no warning, none is true.
pub spec fn is_first_warning(warning: Warning?, comic: Comic, index: Int, detail: Detail) -> Bool {
  if dooms_next_page(comic.setup_at(index), detail) { return warning == :next_page_doomed }
  after = changed(comic, index, detail) else return warning is none
  match warning {
    some(:next_page_doomed) => false
    some(:rescue_lost(lost)) => index < lost < comic.pages.size
      and comic.pages[lost].verdict == :saved
      and after.pages[lost].verdict != :saved
      and keeps_rescues(comic, after, index + 1, lost)
    some(:undrawn_page_doomed(undrawn)) => undrawn == comic.pages.size
      and is_undrawn_page_doomed(after)
      and keeps_rescues(comic, after, index + 1, comic.pages.size)
    none =>
      not is_undrawn_page_doomed(after) and keeps_rescues(comic, after, index + 1, comic.pages.size)
  }
}

spec fn dooms_next_page(setup: Setup, detail: Detail) -> Bool {
  setup.scene.page < page_count and match setup.page_with(detail)?.next_setup() {
    some(next) => is_doomed(next)
    none => true
  }
}
