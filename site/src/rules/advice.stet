// What Hint has to say.
import ./changes { changed }
import ./comic { Comic }
import ./props { Prop }
import ./prospects { is_doomed, saves, saving_detail }
import ./ring { Detail, Spot }
import ./story { page_count }
import ./warnings { Warning, is_first_warning, warning_for }
import ./ways_out { has_way_out, is_first_way_out, is_way_out, way_out }

pub type Advice =
  | keep(detail: Detail, warning: Warning?)
  | place(detail: Detail)
  | pick(prop: Prop)
  | go_back(index: Int, prop: Prop)
  | give_up(should_plan_ahead: Bool)

// Advises on the page with this index, which is being changed or is the first undrawn one. It
// leaves a detail that works as it is. Otherwise it gives away half of one: a spot for the prop in
// hand if it has one that works, or else a prop, which may have to be for an earlier page.
pub fn advise(comic: Comic, index: Int, held: Prop?, spot: Spot?) -> Advice {
  require 0 <= index <= comic.pages.size and index < page_count
  claim terminates
  claim never panics

  spec start = comic.setup_at(index)

  // A right answer is never taken away, and nor is a prop that could be part of one.
  claim every detail: Detail {
    if held == detail.prop and saves(start, detail) {
      result is :keep(_, _) or (spot != detail.spot and result is :place(_))
    }
  }

  // Whatever it says is true.
  claim match result {
    :keep(detail, warning) => held == detail.prop
      and spot == detail.spot
      and saves(start, detail)
      and is_first_warning(warning, comic, index, detail)
    :place(detail) => held == detail.prop and saves(start, detail)
    :pick(prop) => any detail: Detail { detail.prop == prop and saves(start, detail) }
    :go_back(_, _) | :give_up(_) => is_doomed(start)
  }

  // A detail that it approves with no warning costs her no rescue on any page.
  claim if result is :keep(detail, none) and changed(comic, index, detail) is some(after) {
    every i, page in comic.pages { not page.is_saved() or after.pages[i].is_saved() }
  }

  // It has her plan ahead exactly if the story goes on, whatever she puts on this page.
  claim every detail: Detail {
    if result is :give_up(should_plan_ahead) and start.page_with(detail) is some(page) {
      should_plan_ahead == (page.next_setup() is not none)
    }
  }

  // It sends her back only from the undrawn page, to the latest way out, and whenever there is one.
  claim if result is :go_back(earlier, prop) {
    index == comic.pages.size
      and is_first_way_out(comic, earlier, prop)
      and every later in earlier + 1..index { not has_way_out(comic, later) }
  }

  claim if result is :give_up(_) and index == comic.pages.size {
    every earlier in 0..index { not has_way_out(comic, earlier) }
  }

  // Going back as it says needn't cost her a rescue on any page.
  claim if result is :go_back(earlier, prop) {
    any detail: Detail {
      detail.prop == prop
        and changed(comic, earlier, detail) is some(after)
        and every i, page in comic.pages { not page.is_saved() or after.pages[i].is_saved() }
    }
  }

  // What it picks on a page that's being changed is a way out, if it can be.
  claim if result is :pick(prop) and has_way_out(comic, index) {
    is_first_way_out(comic, index, prop)
  }

  claim every way: Detail {
    if result is :place(detail) and way.prop == detail.prop and is_way_out(comic, index, way) {
      is_way_out(comic, index, detail) and detail.spot <= way.spot
    }
  }

  setup = comic.setup_at(index)
  if held is some(prop) {
    draft = spot.map(it => Detail { prop, spot: it })
    if draft is some(detail) and saves(setup, detail) {
      return :keep(detail, warning_for(comic, index, detail))
    }

    if (way_out(comic, index, [prop]) else saving_detail(setup, [prop])) is some(detail) {
      return :place(detail)
    }
  }

  if (way_out(comic, index, Prop.all) else saving_detail(setup, Prop.all)) is some(detail) {
    return :pick(detail.prop)
  }

  has_later_page = index + 1 < page_count
  if index < comic.pages.size { return :give_up(has_later_page) }
  for earlier in reverse 0..index {
    if way_out(comic, earlier, Prop.all) is some(detail) { return :go_back(earlier, detail.prop) }
  }

  :give_up(has_later_page)
}
