import ../helpers { read_comic, star_code }
import ./codes { from_code, to_code }
import ./props { Edition }
import ./ring { Spot }
import ./story { Show }
import ./tours { every_page, tour }

fn code_after(code: Str, page: Int, prop: Prop, spot: Spot) -> Text? {
  changed(read_comic(code), page - 1, Detail { prop, spot }).map(to_code)
}

test "a later page whose prop was taken gets the one that was given up" {
  expect code_after(star_code, 1, :mouse, 2) == "monday.mouse2.ball7.elephant3.balloon1.goat5.mop1"
}

test "a later page whose spot is taken gets the nearest free one, and the left in a tie" {
  expect code_after(star_code, 1, :elephant, 7)
    == "monday.elephant7.ball8.goat3.balloon1.mouse5.mop2"
  expect code_after("thursday.goat4.balloon5", 1, :mop, 5) == "thursday.mop5.balloon4"
}

test "a change is refused if there's no such page, or no room on it" {
  expect code_after("monday.goat1", each(0, 2), :mop, 9) is none
  expect code_after(star_code, 2, :goat, 9) is none
  expect code_after(star_code, 1, :mop, 4) is none
}

// A slow model, written from the README. It knows only which codes can be read.
pub fn model_change(comic: Comic, index: Int, detail: Detail) -> Comic {
  details = comic.details()
  var code = to_code(comic.up_to(0))
  for i, own in details {
    wanted = if i == index { detail } else { own }
    prop = if i > index and own.prop == detail.prop { details[index].prop } else { wanted.prop }
    tries = List.filled_by(10, gap => gap).flat_map(gap => [wanted.spot - gap, wanted.spot + gap])
    code = tries
        .map(spot => "{code}.{prop.name}{spot}")
        .first_where(it => from_code(it) is not none)
      else panic("page {i + 1} is lost")
  }

  read_comic(code)
}

test "any change agrees with the model, and is the comic that its code gives" {
  set_time_limit(120s)
  var swaps = 0, moves = 0
  for route, comic in tour(each(Show.all), each(Edition.all)) {
    for index, page in comic.pages {
      expect changed(comic, index, page.detail) == comic

      // Each comic takes its own share of the details, to keep the test quick.
      for i, other in every_page(page.setup) {
        if (i + route) % 8 != 0 { continue }
        expected = model_change(comic, index, other.detail)
        expect changed(comic, index, other.detail) == expected
        expect expected.pages[..index] == comic.pages[..index] and expected.pages[index] == other

        (before, after) = (comic.pages[5].detail, expected.pages[5].detail)
        if index < 5 and before.prop != after.prop { swaps += 1 }
        if index < 5 and before.spot != after.spot { moves += 1 }
      }
    }
  }

  expect swaps > 100 and moves > 100
}

test "a change is worked out by the comic's own edition" {
  detail = Detail { prop: :unicycle, spot: 5 }
  results = ["thursday.goat4.balloon5", "v2.thursday.goat4.balloon5"].map(code => {
    after = changed(read_comic(code), 0, detail) else panic("there's room for it")
    (to_code(after), after.pages[0].is_saved())
  })

  expect results
    == [("thursday.unicycle5.balloon4", false), ("v2.thursday.unicycle5.balloon5", true)]
}
