// The close-ups that make up a page's small panels. Each is a frame of the film, cropped.
import ../art/layout { direction, on_wire, spot_x, tent_height, tent_width }
import ../art/point { Point }
import ../art/shots { Camera, Shot }
import ../rules/comic { Page }
import ./frames { frame }
import ./timing { falling_beat, impact, last_moment }

// A small panel is 4 wide by 3 high.
const shape = 0.75

// This is less than the room that's left beside a close-up's subjects.
const max_pan = 30.0

// The camera pans a little to take in a word, but never looks past the edges of the tent. A word
// that it would still cut is left out.
fn close_up(shot: Shot, center: Point, width: F64) -> Shot {
  (half_width, half_height) = (width / 2.0, width * shape / 2.0)
  var pan = 0.0
  for (at, reach) in shot.effects.filter_map(effect => effect.word_box()) {
    overhang = (at.x - center.x).abs() + reach.x - half_width
    if overhang > 0.0 {
      pan = direction(center.x, at.x) * min(overhang + 1.0, max_pan)
    }
  }

  x = (center.x + pan).clamp(half_width, tent_width - half_width)
  y = center.y.clamp(half_height, tent_height - 30.0 - half_height)
  effects = shot.effects.filter(effect => {
    (at, reach) = effect.word_box() else return true
    (at.x - x).abs() + reach.x <= half_width and (at.y - y).abs() + reach.y <= half_height
  })

  Shot { ..shot, camera: Camera { center: Point(x, y), width }, effects }
}

pub fn stumble_still(page: Page) -> Shot {
  shot = frame(page, 0.3)
  close_up(shot, shot.clown.at + Point(shot.clown.facing * 65.0, -120), 490)
}

// This is when the link with this index is set off, and so when its panel appears.
pub fn link_moment(index: Int) -> F64 { F64(index) + impact + 0.02 }

pub fn link_still(page: Page, index: Int) -> Shot {
  links = page.accident.links
  to = spot_x(links[index].detail.spot)
  from = spot_x(if index == 0 { page.setup.scene.starts_at } else { links[index - 1].detail.spot })

  // The first is tall enough for both the floor and his hat, with room above.
  width = max((to - from).abs() + 170.0, if index == 0 { 680.0 } else { 340.0 })
  close_up(frame(page, link_moment(index)), Point((from + to) / 2.0, tent_height), width)
}

pub fn outcome_moment(page: Page) -> F64 {
  if page.is_saved() { falling_beat(page) + impact + 0.02 } else { last_moment(page) - 0.4 }
}

pub fn outcome_still(page: Page) -> Shot {
  shot = frame(page, outcome_moment(page))
  fall_x = on_wire(page.setup.scene.falls_at).x
  other_x = match page.accident.links.last() {
    some(last) if page.is_saved() => spot_x(last.detail.spot)
    else => fall_x
  }

  width = max((other_x - fall_x).abs() + 170.0, 520.0)
  close_up(shot, Point((fall_x + other_x) / 2.0, 400), width)
}
