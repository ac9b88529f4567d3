import random
import ../rules/comic { Comic }
import ../rules/ring { Detail }
import ../rules/story { Show }

pub fn random_pages(show: Show, seed: u32) -> List<Page> {
  var comic = Comic(show), rng = random.new(seed)
  while comic.setup() is not none {
    _ = comic.add(Detail { prop: Prop.all[rng.below(12)], spot: 1 + rng.below(10) })
  }

  comic.pages
}

fn places(shot: Shot) -> List<(F64, F64, Int)> {
  shot.figures.map(figure => (figure.at.x, figure.at.y, Int(figure.prop))).sorted()
}

fn places_of(details: [Detail]) -> List<(F64, F64, Int)> {
  details.map(detail => (28.0 + 104.0 * F64(detail.spot), 572.0, Int(detail.prop)))
}

test "a film begins with the earlier panel, and ends with the leftovers" (show: Show, seed: u32) {
  for page in random_pages(show, seed) {
    expect places(frame(page, 0)) == places_of(page.accident.earlier.details())
    end = frame(page, last_moment(page))
    expect places(end) == places_of(page.leftovers.details())
    expect end.is_on_wire == page.is_saved()
    expect if page.is_saved() { end.clown.at.y < wire_y + 10.0 } else { end.clown.at.y > net_y }
  }
}

test "nothing moves before it's set off, and nothing jumps between frames" (show: Show, seed: u32) {
  for page in random_pages(show, seed) {
    var before = frame(page, 0)
    for step in 1..=(page.accident.links.size + 3) * 25 {
      after = frame(page, F64(step) / 25.0)
      expect (after.clown.at.x - before.clown.at.x).hypot(after.clown.at.y - before.clown.at.y)
        < 50.0
      for i, figure in after.figures {
        moved = (figure.at.x - before.figures[i].at.x).hypot(figure.at.y - before.figures[i].at.y)
        expect moved < 90.0
        turn = page.accident.chain().find(figure.prop)
        expect moved == 0.0 or (turn is some(index) and step >= (index + 1) * 25)
      }

      before = after
    }
  }
}
