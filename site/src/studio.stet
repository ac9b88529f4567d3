// The page's state: the comic so far, and the detail that the reader is thinking of adding.
import json
import storage
import ./projector
import ./rules/advice { advise }
import ./rules/codes { from_code, to_code }
import ./rules/comic { Comic }
import ./rules/props { Prop }
import ./rules/ring { Detail, Ring, Spot }
import ./rules/story { Show }

// Another tab may go on with the same comic, and then this one catches up.
live saved = storage.slot("comic", "", from_text: read_save, on.outside_change: catch_up())

pub live comic = from_code(@saved.value) else Comic(:monday)
pub live is_save_unreadable = @saved.is_unreadable

// This is the index of the drawn page that's open. It's none while the next one is being planned.
pub var reading: Int? = none

pub var is_book_open = false

// The two halves of a detail, which can be chosen in either order.
pub var held: Prop? = none
pub var spot: Spot? = none

// This is the prop whose properties are spelled out. It may already be in the ring.
pub var inspected: Prop? = none

// This is what the last press of Hint had to say, until the reader changes something.
pub var tip: Text? = none
pub var is_peeking = false

pub live setup = @comic.setup()
pub live open_page = @comic.pages.get(@reading else -1)
pub live is_planning = @open_page is none and @setup is not none
pub live draft = draft_of(@held, @spot)

// This is the page that the draft would lead to, if the reader has asked to see it.
pub live peeked = if @is_peeking and @draft is some(detail) {
  @setup?.page_with(detail)
} else {
  none
}

// This is the earlier panel as the reader has it now, with their draft in it.
pub live draft_ring = Ring.of((@setup?.ring.details() else []) + (@draft.map(it => [it]) else []))

// What this refuses, the slot copies to "comic.unread" before it saves over it.
fn read_save(text: Str) -> Text? {
  code = try json.try_decode<Text>(text)
  if from_code(code) is none { none } else { code }
}

fn draft_of(prop: Prop?, place: Spot?) -> Detail? { Detail { prop: try prop, spot: try place } }

pub fn pick_prop(prop: Prop) {
  @inspected = prop
  if @is_planning and @setup?.ring.has(prop) == false { (@held, @tip) = (prop, none) }
}

pub fn pick_spot(place: Spot) {
  ring = @setup?.ring else return
  if ring.is_free(place) { (@spot, @tip) = (place, none) }
  @inspected = ring.prop_at(place) else @held
}

fn set_draft(detail: Detail?) {
  (@held, @spot, @inspected) = (detail?.prop, detail?.spot, detail?.prop)
  @tip = none
}

pub fn draw_page() {
  detail = @draft else return
  var longer = copy @comic
  if not longer.add(detail) { return }
  @saved.set(to_code(longer))
  set_draft(none)
  @reading = @comic.pages.size - 1
  if not projector.prefers_stillness() { watch() }
  scroll_to("film")
}

pub fn watch() {
  if @open_page is some(page) { projector.play(page) }
  scroll_to("film")
}

action scroll_to(id: Text) {
  restart if running

  await next_draw()
  Window.scroll_to(id)
}

// An index past the drawn pages opens the one that's being planned.
pub fn turn_to(index: Int) {
  projector.stop()
  @is_book_open = false
  scroll_to("top")
  @reading = if index < @comic.pages.size { index } else { none }
}

pub fn open_book() {
  turn_to(@comic.pages.size)
  @is_book_open = true
}

pub fn start(show: Show) {
  @saved.set(to_code(Comic(show)))
  catch_up()
}

fn catch_up() {
  set_draft(none)
  turn_to(@comic.pages.size)
}

// Rubs out the last page, and hands its detail back to be changed.
pub fn redo_page() {
  var details = @comic.details()
  last = details.pop() else return
  @saved.set(to_code(Comic.of(@comic.show, details)))
  turn_to(details.size)
  set_draft(last)
}

pub fn toggle_peek() { (@is_peeking, @tip) = (not @is_peeking, none) }

pub fn ask_for_hint() {
  current = @setup else return
  match advise(current, @held, @spot) {
    :keep(detail, is_dead_end) => {
      warning = if is_dead_end { " But nothing could save him on the next page." } else { "" }
      @tip = "Psst… the {detail.prop.noun} on spot {detail.spot} will save him!{warning}"
    }
    :place(detail) => {
      set_draft(detail)
      @tip = "Psst… the {detail.prop.noun} would work on spot {detail.spot}."
    }
    :pick(prop) => {
      (@held, @spot, @inspected) = (prop, none, prop)
      @tip = "Psst… try the {prop.noun}. But where?"
    }
    :give_up => @tip = "Nothing can save him this time. Plant something for later!"
  }
}
