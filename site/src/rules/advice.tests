import ../helpers { read_comic }
import ./changes { model_change }
import ./comic { Comic }
import ./props { Edition }
import ./story { Show }
import ./tours { every_page, toured_comics }

test "pressing Hint twice on each page, as a reader does, saves him on all six" {
  var comic = Comic(each(Show.all), edition: each(Edition.all))
  for index in 0..page_count {
    :pick(prop) = advise(comic, index, none, none) else panic("Hint names no prop")
    :place(detail) = advise(comic, index, prop, none) else panic("Hint names no spot")
    expect comic.add(detail)
  }

  expect comic.ending() == :star
}

test "on a page that's being changed, a way out comes before a spot that only saves him" {
  comic = read_comic("monday.elephant8.balloon7")
  expect saving_detail(comic.setup_at(0), [:elephant]) == Detail { prop: :elephant, spot: 3 }
  expect advise(comic, 0, :elephant, none) == :place(Detail { prop: :elephant, spot: 5 })
  expect advise(comic, 0, none, none) == :pick(:elephant)
  expect advise(comic, 0, :elephant, 3)
    == :keep(Detail { prop: :elephant, spot: 3 }, :rescue_lost(1))

  // The goat makes no way out, but it does save him here.
  expect advise(comic, 0, :goat, none) == :place(Detail { prop: :goat, spot: 1 })
}

fn is_stuck(comic: Comic) -> Bool {
  comic.setup() is some(setup) and every_page(setup).all(page => not page.is_saved())
}

// A slow model, written from the README. It lists a page's ways out in the prop box's order.
fn model_ways_out(comic: Comic, index: Int) -> List<Detail> {
  if not is_stuck(comic) { return [] }
  rescues = every_page(comic.pages[index].setup).filter(page => page.is_saved())
  ways = rescues.map(page => page.detail).filter(detail => {
    after = model_change(comic, index, detail)
    lost =
      comic.pages.count(it => it.is_saved() and not after.pages[it.setup.scene.page - 1].is_saved())
    lost == 0 and not is_stuck(after)
  })

  Prop.all.flat_map(prop => ways.filter(way => way.prop == prop))
}

test "Hint agrees with the model on every way out, and is as it was where there's none" {
  set_time_limit(120s)
  var sent_back = 0, sent_far = 0, given_up = 0
  for whole in toured_comics(each(Edition.all)) {
    for size in 1..page_count {
      comic = whole.up_to(size)
      ways = List.filled_by(size, index => model_ways_out(comic, index))
      advice = advise(comic, size, none, none)
      if ways.find_last_where(it => not it.is_empty()) is some(index) {
        expect advice == :go_back(index, ways[index][0].prop)
        sent_back += 1
        if index < size - 1 { sent_far += 1 }
      } else {
        expect if is_stuck(comic) { advice == :give_up(size < 5) } else { advice is :pick(_) }
        given_up += Int(is_stuck(comic))
      }

      for index, page in comic.pages {
        first = ways[index].first() else saving_detail(page.setup, Prop.all)
        expect advise(comic, index, none, none)
          == (first.map(it => Advice.pick(it.prop)) else :give_up(true))
        for way in ways[index] {
          leftmost = ways[index].filter(it => it.prop == way.prop)[0]
          expect advise(comic, index, way.prop, none) == :place(leftmost)
        }
      }
    }
  }

  expect sent_back > 10 and sent_far > 0 and given_up > 0
}

// A slow model, written from the README. It lists every warning that's true, in their order.
fn model_warnings(comic: Comic, index: Int, detail: Detail) -> List<Warning> {
  after = model_change(comic, index, detail)
  var warnings = List<Warning>()
  if is_stuck(after.up_to(index + 1)) { warnings.push(:next_page_doomed) }
  for i, page in comic.pages {
    if page.is_saved() and not after.pages[i].is_saved() { warnings.push(:rescue_lost(i)) }
  }

  if is_stuck(after) { warnings.push(:undrawn_page_doomed(after.pages.size)) }
  warnings
}

test "on a page that's being changed, Hint gives the model's first warning, or none" {
  set_time_limit(120s)
  var given = Set<Warning?>()
  for route, whole in toured_comics(each(Edition.all)) {
    // Each comic is cut to a length of its own, to keep the test quick.
    comic = whole.up_to(route % 5 + 2)
    for index, page in comic.pages {
      for rescue in every_page(page.setup).filter(it => it.is_saved()) {
        detail = rescue.detail
        warning = model_warnings(comic, index, detail).first()
        expect advise(comic, index, detail.prop, detail.spot) == :keep(detail, warning)
        _ = given.add(warning)
      }
    }
  }

  expect given.has(none) and given.has(:next_page_doomed)
  expect [1, 2, 3, 4, 5].all(index => given.has(:rescue_lost(index)))
  expect [2, 3, 4, 5].all(index => given.has(:undrawn_page_doomed(index)))
}
