import random
import ./ring { Spot, ring_of }
import ./story { page_count }

pub fn comic_of(show: Show, placed: [(Prop, Spot)]) -> Comic {
  Comic.of(show, placed.map(((prop, spot)) => Detail { prop, spot }), newest_edition)
}

test "a rescue leads to the tea party, with the leftovers and a grander disaster" {
  // The mouse runs from 2 to 3, the cat comes down on 5, and the drum is never touched.
  comic = comic_of(:monday, [(:mouse, 2)])
  expect comic.rescues() == [[:mouse, :cat]]
  setup = comic.setup() else panic("there are five more pages")
  expect setup.scene == :teacups and setup.stumble.need == 3
  expect setup.ring == ring_of([(:mouse, 3), (:cat, 5), (:drum, 6)])
}

test "the net leads to the diving act, and a disaster that's no grander" {
  comic = comic_of(:monday, [(:mop, 10)])
  expect comic.rescues() == []
  setup = comic.setup() else panic("there are five more pages")
  expect setup.scene == :duck and setup.stumble.need == 2
}

test "a detail is refused if its spot is taken, or its prop is already there" {
  var comic = Comic(:monday)
  expect not comic.add(Detail { prop: :goat, spot: 4 })
  expect not comic.add(Detail { prop: :cat, spot: 1 })
  expect comic.pages.is_empty()
}

test "every comic has room for a detail on each of six pages, and then ends" (
  edition: Edition,
  show: Show,
  seed: u32,
) {
  var comic = Comic(show, edition: edition), rng = random.new(seed)
  for page in 1..=page_count {
    setup = comic.setup() else panic("the story ended early")
    expect setup.scene.page == page and comic.ending() is none
    expect setup.ring.spots.size == page + 1
    props = Prop.all.filter(prop => not setup.ring.has(prop))
    spots = [1, 2, 3, 4, 5, 6, 7, 8, 9, 10].filter(spot => setup.ring.is_free(spot))
    expect comic.add(Detail {
      prop: props[rng.below(props.size)],
      spot: spots[rng.below(spots.size)],
    })
  }

  expect comic.setup() is none and comic.ending() is not none
}

test ending {
  6, true  => :star
  5, true  => :job_done
  5, false => :lucky_drop
  1, false => :lucky_drop
  0, false => :net_tester
}

test "a chain that would work again doesn't, even though its props have moved" {
  comic = comic_of(:monday, [(:elephant, 7), (:mop, 1)])
  expect comic.pages.map(page => page.accident.chain())
    == [[:cat, :drum, :elephant], [:cat, :drum, :elephant]]
  expect comic.pages.map(page => page.verdict) == [:saved, :repeated]
  expect comic.setup()?.scene == :goldfish
}
