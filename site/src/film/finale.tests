import ../rules/props { Edition }
import ../rules/story { Show }
import ../rules/tours { tour }
import ./frames { places, places_of }

test "the last picture has the leftovers, and the bulb is lit if he was ever saved" {
  for comic in tour(each(Show.all), each(Edition.all)) {
    last = comic.pages[5]
    shot = finale(last, comic.ending() else panic("a toured comic is finished"))
    expect places(shot) == places_of(last.leftovers.details())
    expect shot.is_on_wire == last.is_saved()
    expect shot.is_lit == comic.pages.any(page => page.is_saved())
  }
}
