import ../film/frames { frame }
import ../film/timing { last_moment }
import ../rules/props { Edition }
import ../rules/story { Show }
import ../rules/tours { every_page, tour }
import ./arrows { trace_of }
import ./pencil { ghost_drop }

fn expect_readable(effects: [Effect], links: Int) {
  badges = badges_for(effects)
  expect badges.map(badge => badge.label) == List.filled_by(links, i => "{i + 1}")
  arrows = effects.filter(effect => effect is :arrow(_, _, _))
  for i, badge in badges {
    expect badges[..i].all(
      other => (other.at.x - badge.at.x).hypot(other.at.y - badge.at.y) >= 32.0
    )

    // It touches its own arrow, and has its color. A push's stands on the line.
    :arrow(force, arc, _) = arrows[i] else panic("these are the arrows")
    reach = if force == :push { 21.0 } else { 17.0 }
    expect badge.force == force and arc.points(1, 20).any(it => it.distance_to(badge.at) <= reach)
  }
}

test "each link has a number on its own arrow and off the others, in Peek and in the last picture" {
  set_time_limit(120s)
  for drawn in tour(each(Show.all), each(Edition.all)).flat_map(comic => comic.pages) {
    for page in every_page(drawn.setup) {
      links = page.accident.links.size
      expect_readable(trace_of(page, it => it.spot, ends_below: ghost_drop), links)
      expect_readable(frame(page, last_moment(page)).effects, links)
    }
  }
}
