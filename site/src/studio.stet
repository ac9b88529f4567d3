// The page's state: the comic so far, and the detail that the reader is thinking of adding.
import browser
import json
import storage
import ./projector
import ./rules/advice { Advice, advise }
import ./rules/changes { changed }
import ./rules/codes { from_code, to_code }
import ./rules/comic { Comic }
import ./rules/props { Prop }
import ./rules/ring { Detail, Ring, Spot }
import ./rules/story { Show }

// The page with this index was changed, in the comic `before`.
pub data Change { index: Int, before: Comic }

// Another tab may go on with the same comic, and then this one catches up.
live saved = storage.slot("comic", "", from_text: read_save, on.outside_change: catch_up())

pub live comic = comic_from(@saved.value)
pub live is_save_unreadable = @saved.is_unreadable

// This is the index of the drawn page that's open. It's none while the next one is being planned.
pub var reading: Int? = none

// While this is true, the open page is being planned again, and the draft is for that page.
pub var is_changing = false

// This is the draft for the undrawn page, which waits while an earlier one is being changed.
var waiting: (Prop?, Spot?) = (none, none)

// This can be undone, until the comic next changes.
pub var last_change: Change? = none

pub var is_book_open = false

// The two halves of a detail, which can be chosen in either order.
pub var held: Prop? = none
pub var spot: Spot? = none

// This is the prop whose properties are spelled out. It may already be in the ring.
pub var inspected: Prop? = none

// This is what the last press of Hint had to say, until the reader changes something.
pub var tip: Advice? = none
pub var is_peeking = false

pub live open_page = @comic.pages.get(@reading else -1)
pub live setup = if @is_changing { @open_page?.setup } else { @comic.setup() }
pub live is_planning = @is_changing or (@open_page is none and @setup is not none)
pub live draft = draft_of(@held, @spot)

// This is the page that the draft would lead to, if the reader has asked to see it.
pub live peeked = if @is_peeking and @draft is some(detail) {
  @setup?.page_with(detail)
} else {
  none
}

// This is the whole comic that a change would lead to, if the reader has asked to see it. While a
// page is only being read, the draft is the undrawn page's, and no change to this one.
pub live preview = if @is_changing and @peeked is some(page) and @reading is some(index) {
  changed(@comic, index, page.detail)
} else {
  none
}

// This is the earlier panel as the reader has it now, with their draft in it.
pub live draft_ring = Ring.of((@setup?.ring.details() else []) + (@draft.map(it => [it]) else []))

// What this refuses, the slot copies to "comic.unread" before it saves over it.
fn read_save(text: Str) -> Text? {
  code = try json.try_decode<Text>(text)
  if from_code(code) is none { none } else { code }
}

// An older comic keeps its own rules, unless it has no page yet that newer ones could change.
fn comic_from(code: Str) -> Comic {
  kept = from_code(code) else return Comic(:monday)
  if kept.pages.is_empty() { Comic(kept.show) } else { kept }
}

fn draft_of(prop: Prop?, place: Spot?) -> Detail? { Detail { prop: try prop, spot: try place } }

pub fn pick_prop(prop: Prop) {
  @inspected = prop
  if @is_planning and @setup?.ring.has(prop) == false { (@held, @tip) = (prop, none) }
}

pub fn pick_spot(place: Spot) {
  ring = @setup?.ring else return
  if ring.is_free(place) { (@spot, @tip) = (place, none) }
  @inspected = ring.prop_at(place) else @held
}

fn set_draft(detail: Detail?) {
  (@held, @spot, @inspected) = (detail?.prop, detail?.spot, detail?.prop)
  @tip = none
}

pub fn draw_page() {
  detail = @draft else return
  if @reading is some(index) { save_change(index, detail) } else { save_new_page(detail) }
  if not projector.prefers_stillness() { watch() }
  scroll_to("film")
}

fn save_new_page(detail: Detail) {
  var longer = copy @comic
  if not longer.add(detail) { return }
  save(longer)
  @reading = @comic.pages.size - 1
}

fn save_change(index: Int, detail: Detail) {
  redrawn = changed(@comic, index, detail) else return
  stop_changing()
  if redrawn == @comic { return }
  change = Change { index, before: @comic }
  save(redrawn)
  @last_change = change
}

pub fn undo_change() {
  before = @last_change?.before else return
  save(before)
}

fn save(newer: Comic) {
  @saved.set(to_code(newer))
  forget_old_comic()
}

fn forget_old_comic() {
  set_draft(none)
  @last_change = none
}

pub fn watch() {
  if @open_page is some(page) { projector.play(page) }
  scroll_to("film")
}

action scroll_to(id: Text) {
  restart if running

  await next_draw()

  // Window.scroll_to does nothing if a script pressed the button, and the button has since gone.
  document.get_element_by_id(id)?.scroll_into_view()
}

// An index past the drawn pages opens the one that's being planned.
pub fn turn_to(index: Int) {
  projector.stop()
  stop_changing()
  @is_book_open = false
  scroll_to("top")
  @reading = if index < @comic.pages.size { index } else { none }
}

pub fn open_book() {
  turn_to(@comic.pages.size)
  @is_book_open = true
}

pub fn start(show: Show) {
  @saved.set(to_code(Comic(show)))
  catch_up()
}

fn catch_up() {
  turn_to(@comic.pages.size)
  forget_old_comic()
}

// Opens a drawn page for planning, with its detail in place.
pub fn change_page(index: Int) {
  page = @comic.pages.get(index) else return
  turn_to(index)
  (@is_changing, @waiting) = (true, (@held, @spot))
  set_draft(page.detail)
}

fn stop_changing() {
  if not @is_changing { return }
  (@held, @spot) = @waiting
  (@is_changing, @inspected, @tip) = (false, @held, none)
}

pub fn toggle_peek() { (@is_peeking, @tip) = (not @is_peeking, none) }

pub fn ask_for_hint() {
  if not @is_planning { return }
  advice = advise(@comic, @reading else @comic.pages.size, @held, @spot)
  if advice is :place(detail) { set_draft(detail) }
  if advice is :pick(prop) { hand_over(prop) }
  @tip = advice
}

pub fn go_back(index: Int, prop: Prop) {
  change_page(index)
  hand_over(prop)
}

fn hand_over(prop: Prop) { (@held, @spot, @inspected) = (prop, none, prop) }
