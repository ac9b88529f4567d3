// The page's state: the comic so far, the screen that's open, and the reader's drafts.
import browser
import json
import storage
import ./projector
import ./rules/advice { Advice, advise }
import ./rules/changes { changed }
import ./rules/codes { from_code, to_code }
import ./rules/comic { Comic }
import ./rules/props { Prop }
import ./rules/ring { Detail, Ring, Spot }
import ./rules/story { Show }

pub type Screen =
  // What follows the drawn pages: the first undrawn one to plan, or else the ending.
  | next_page
  // A drawn page, with its film.
  | reading(index: Int)
  // A drawn page that's being planned again. It has a draft of its own, which goes when it does.
  | changing(index: Int, draft: Draft)
  // The whole comic, from cover to cover.
  | book

// The two halves of a detail, which can be chosen in either order.
pub data Draft { prop: Prop? = none, spot: Spot? = none }

// The page with this index was changed, in the comic `before`.
pub data Change { index: Int, before: Comic }

// Another tab may go on with the same comic, and then this one catches up.
live saved = storage.slot("comic", "", from_text: read_save, on.outside_change: catch_up())

pub live comic = comic_from(@saved.value)
pub live is_save_unreadable = @saved.is_unreadable

pub var screen = Screen.next_page

// This waits while other screens are open, until the comic changes.
var next_page_draft = Draft {}

// This can be undone, until the comic next changes.
pub var last_change: Change? = none

// This is the prop whose properties are spelled out. It may already be in the ring.
pub var inspected: Prop? = none

// This is what the last press of Hint had to say, until the reader changes something.
pub var tip: Advice? = none
pub var is_peeking = false

// This is the index of the drawn page that's open, to be read or to be changed.
pub live open_index: Int? = match @screen {
  :reading(index) | :changing(index, _) => index
  :next_page | :book => none
}

// This is what the page that's being planned starts from. It's none on any other screen.
pub live setup = match @screen {
  :next_page => @comic.setup()
  :changing(index, _) => @comic.pages.get(index)?.setup
  :reading(_) | :book => none
}

pub live is_planning = @setup is not none
pub live draft = if @screen is :changing(_, own) { own } else { @next_page_draft }

// This is the page that the draft would lead to, if the reader has asked to see it.
pub live peeked = if @is_peeking and @draft.detail() is some(detail) {
  @setup?.page_with(detail)
} else {
  none
}

// This is the whole comic that a change would lead to, if the reader has asked to see it.
pub live preview = if @screen is :changing(index, _) and @peeked is some(page) {
  changed(@comic, index, page.detail)
} else {
  none
}

// This is the earlier panel as the reader has it now, with their draft in it.
pub live draft_ring =
  Ring.of((@setup?.ring.details() else []) + (@draft.detail().map(it => [it]) else []))

fn Draft.of(detail: Detail) -> Draft { Draft { prop: detail.prop, spot: detail.spot } }

// Returns none until both halves have been chosen.
pub fn Draft.detail(self) -> Detail? { Detail { prop: try @prop, spot: try @spot } }

// What this refuses, the slot copies to "comic.unread" before it saves over it.
fn read_save(text: Str) -> Text? {
  code = try json.try_decode<Text>(text)
  if from_code(code) is none { none } else { code }
}

// An older comic keeps its own rules, unless it has no page yet that newer ones could change.
fn comic_from(code: Str) -> Comic {
  kept = from_code(code) else return Comic(:monday)
  if kept.pages.is_empty() { Comic(kept.show) } else { kept }
}

pub fn pick_prop(prop: Prop) {
  if @setup?.ring.has(prop) == false { set_draft(Draft { ..@draft, prop }) }
  @inspected = prop
}

pub fn pick_spot(spot: Spot) {
  ring = @setup?.ring else return
  if ring.is_free(spot) { set_draft(Draft { ..@draft, spot }) }
  @inspected = ring.prop_at(spot) else @draft.prop
}

fn set_draft(newer: Draft) {
  if edit @screen is :changing(_, own) { own = newer } else { @next_page_draft = newer }
  follow_draft()
}

// Whenever the draft is altered or swapped, its prop is the one described, and Hint's words go.
fn follow_draft() { (@inspected, @tip) = (@draft.prop, none) }

fn set_screen(newer: Screen) {
  swaps_draft = @screen is :changing(_, _) or newer is :changing(_, _)
  @screen = newer
  if swaps_draft { follow_draft() }
}

pub fn draw_page() {
  detail = @draft.detail() else return
  if @screen is :changing(index, _) { save_change(index, detail) } else { save_new_page(detail) }
  if not projector.prefers_stillness() { watch() }
  scroll_to("film")
}

fn save_new_page(detail: Detail) {
  var longer = copy @comic
  if not longer.add(detail) { return }
  save(longer)
  set_screen(:reading(@comic.pages.size - 1))
}

fn save_change(index: Int, detail: Detail) {
  redrawn = changed(@comic, index, detail) else return
  set_screen(:reading(index))
  if redrawn == @comic { return }
  change = Change { index, before: @comic }
  save(redrawn)
  @last_change = change
}

pub fn undo_change() {
  before = @last_change?.before else return
  save(before)
}

fn save(newer: Comic) {
  @saved.set(to_code(newer))
  forget_old_comic()
}

fn forget_old_comic() {
  (@next_page_draft, @last_change) = (Draft {}, none)
  follow_draft()
}

pub fn watch() {
  if @screen is :reading(index) { projector.play(@comic.pages[index]) }
  scroll_to("film")
}

action scroll_to(id: Text) {
  restart if running

  await next_draw()

  // Window.scroll_to does nothing if a script pressed the button, and the button has since gone.
  document.get_element_by_id(id)?.scroll_into_view()
}

fn go_to(newer: Screen) {
  projector.stop()
  set_screen(newer)
  scroll_to("top")
}

// An index past the drawn pages opens what follows them.
pub fn turn_to(index: Int) {
  go_to(if index < @comic.pages.size { :reading(index) } else { :next_page })
}

pub fn open_book() { go_to(:book) }

// Opens a drawn page for planning, with its detail in place.
pub fn change_page(index: Int) {
  page = @comic.pages.get(index) else return
  go_to(:changing(index, Draft.of(page.detail)))
}

// Opens a drawn page for planning, with just this prop in hand.
pub fn go_back(index: Int, prop: Prop) { go_to(:changing(index, Draft { prop })) }

pub fn start(show: Show) {
  @saved.set(to_code(Comic(show)))
  catch_up()
}

fn catch_up() {
  go_to(:next_page)
  forget_old_comic()
}

pub fn toggle_peek() { (@is_peeking, @tip) = (not @is_peeking, none) }

pub fn ask_for_hint() {
  if not @is_planning { return }
  advice = advise(@comic, @open_index else @comic.pages.size, @draft.prop, @draft.spot)
  if advice is :place(detail) { set_draft(Draft.of(detail)) }
  if advice is :pick(prop) { set_draft(Draft { prop }) }
  @tip = advice
}
