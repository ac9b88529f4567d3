import ./props { Edition }
import ./story { Show }

test "there's no saving detail with a prop that can't help" {
  setup = Comic(:monday).setup() else panic("a new comic has a first page")
  expect saving_detail(setup, [:mop]) is none
  expect saving_detail(setup, [:mouse]) is not none
}

test "taking the preferred detail each time saves him on every page of every show" {
  var comic = Comic(each(Show.all), edition: each(Edition.all))
  while comic.setup() is some(setup) and saving_detail(setup, Prop.all) is some(detail) {
    _ = comic.add(detail)
  }

  expect comic.ending() == :star
}
