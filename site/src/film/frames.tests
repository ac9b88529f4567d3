import random
import ../art/shots { earlier_shot }
import ../rules/comic { Comic }
import ../rules/ring { Detail }
import ../rules/story { Show }
import ../rules/tours { toured_pages }

pub fn random_pages(show: Show, seed: u32) -> List<Page> {
  var comic = Comic(show), rng = random.new(seed)
  while comic.setup() is not none {
    _ = comic.add(Detail { prop: Prop.all[rng.below(12)], spot: 1 + rng.below(10) })
  }

  comic.pages
}

fn places(shot: Shot) -> List<(F64, F64, Int)> {
  shot.figures.map(figure => (figure.at.x, figure.at.y, Int(figure.prop))).sorted()
}

fn x_of(spot: Int) -> F64 { 28.0 + 104.0 * F64(spot) }

fn places_of(details: [Detail]) -> List<(F64, F64, Int)> {
  details.map(detail => (x_of(detail.spot), 572.0, Int(detail.prop)))
}

test "a film begins with the earlier panel, and ends with the leftovers" (show: Show, seed: u32) {
  for page in random_pages(show, seed) {
    expect places(frame(page, 0)) == places_of(page.accident.earlier.details())
    end = frame(page, last_moment(page))
    expect places(end) == places_of(page.leftovers.details())
    expect end.is_on_wire == page.is_saved()
    expect if page.is_saved() { end.clown.at.y < wire_y + 10.0 } else { end.clown.at.y > net_y }
  }
}

test "nothing moves before it's set off, and nothing jumps between frames" (show: Show, seed: u32) {
  for page in random_pages(show, seed) {
    var before = frame(page, 0)
    for step in 1..=(page.accident.links.size + 3) * 25 {
      after = frame(page, F64(step) / 25.0)
      expect (after.clown.at.x - before.clown.at.x).hypot(after.clown.at.y - before.clown.at.y)
        < 50.0
      for i, figure in after.figures {
        moved = (figure.at.x - before.figures[i].at.x).hypot(figure.at.y - before.figures[i].at.y)
        expect moved < 90.0
        turn = page.accident.chain().find(figure.prop)
        expect moved == 0.0 or (turn is some(index) and step >= (index + 1) * 25)
      }

      before = after
    }
  }
}

test "in every scene, he's drawn starting and falling where the search has him" {
  for page in toured_pages() {
    (start, fall) = (x_of(page.setup.stumble.start.from), x_of(page.setup.stumble.falls_at))
    expect earlier_shot(page.setup, page.accident.earlier, 0).clown.at.x == start
    expect frame(page, 0).clown.at.x == start
    expect frame(page, falling_beat(page) + impact).clown.at.x == fall
    expect frame(page, last_moment(page)).clown.at.x == fall
  }
}

test "each prop is drawn hitting the next, and the last meets him only in a rescue" {
  for page in toured_pages() {
    links = page.accident.links
    for i, turn in turns(page) {
      expect turn.detail == links[i].detail
      if links.get(i + 1) is some(next) {
        expect (turn.strike.x - x_of(next.detail.spot)).abs() < 52.0
      } else {
        feet = frame(page, F64(i + 1) + impact).clown.at
        expect (turn.strike.x.is_near(feet.x, 1) and turn.strike.y.is_near(feet.y, 1))
          == page.is_saved()
      }
    }
  }
}

test "what's drawn flying off him is the scene's own slip" {
  for page in toured_pages() {
    drawn = frame(page, 0.4).effects.filter_map(effect => match effect {
      :noise(_, _) => some("noise")
      :hat(_, _) => some("hat")
      :shoe(_, _) => some("shoe")
      :tape(_) => some("tape")
      else => none
    })

    expect drawn == [page.setup.scene.slip.name]
  }
}
