import ../art/layout { floor_y }
import ../rules/story { Show }
import ./frames { random_pages }

fn sees(camera: Camera, point: Point) -> Bool {
  (point.x - camera.center.x).abs() < camera.width / 2.0 - 40.0
    and (point.y - camera.center.y).abs() < camera.width * 3.0 / 8.0
}

test "each close-up shows the prop that its caption names, just as it's set off" (
  show: Show,
  seed: u32,
) {
  for page in random_pages(show, seed) {
    for i, link in page.accident.links {
      shot = link_still(page, i)
      figure =
        shot.figures.first_where(it => it.prop == link.detail.prop) else panic("it's missing")
      expect figure.is_set_off and figure.at == Point(spot_x(link.detail.spot), floor_y)
      expect sees(shot.camera, figure.at)
    }

    for shot in [stumble_still(page), outcome_still(page)] {
      expect sees(shot.camera, shot.clown.at.raised(60))
    }
  }
}
