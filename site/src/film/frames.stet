// Turns a page of the comic into a shot of any moment in its accident.
import ../art/arrows { trace_of }
import ../art/effects { Effect }
import ../art/layout { direction, net_y, on_floor, on_wire, spot_x, tent_width, wire_y }
import ../art/point { Arc, Point }
import ../art/shots { Shot, is_ringmaster_left, resting }
import ../rules/comic { Page }
import ../rules/props { Prop }
import ../rules/ring { Detail, Spot }
import ../script { lines }
import ./fall { back_on_wire, clown_at, hits_net, load_at, net_dip }
import ./timing {
  falling_beat, impact, last_moment, launch, out_and_back, progress, seconds_per_beat,
}
import ./turns { Turn, catch_y, strike_on, turns }

table cry(prop: Prop) -> Str {
  :goat     => "BAAA!"
  :mop      => "SPLAT!"
  :unicycle => "WHEEE!"
  :barrel   => "RUMBLE!"
  :balloon  => "PFFFT!"
  :mouse    => "EEEK!"
  :parrot   => "SQUAWK!"
  :drum     => "BOOM!"
  :cat      => "MEOW!"
  :ball     => "BOING!"
  :elephant => "SPLOOSH!"
  :jack     => "SPROING!"
}

pub fn frame(page: Page, time: F64) -> Shot {
  seconds = time * seconds_per_beat
  chain = page.accident.chain()
  bystanders = page.accident.earlier.details().filter(detail => not chain.has(detail.prop))
  var figures = bystanders.map(detail => resting(detail, seconds))
  var effects = stumble_effects(page, time)

  // Going backward puts each prop in front of the one that it hits.
  for i, turn in reverse turns(page) {
    figure = turn.figure(time - F64(i + 1), seconds)
    effects.append(turn_effects(turn, figure.at, time - F64(i + 1)))
    figures.push(figure)
  }

  is_over = time >= last_moment(page)
  if is_over {
    effects.append(trace_of(page, detail => shown_on(detail, page)))
  }

  fallen_for = time - falling_beat(page)
  is_back = page.is_saved() and fallen_for >= back_on_wire
  Shot {
    seconds,
    clown: clown_at(page, time),
    is_on_wire: fallen_for < launch or is_back,
    load: load_at(page, time),
    figures,
    // A bang goes behind the two things that have met, so that both can be seen.
    marks: if is_over { starting_places(page) } else { effects.filter(it => it is :bang(_, _)) },
    effects: effects.filter(it => it is not :bang(_, _)) + closing_effects(page, fallen_for),
    net_dip: net_dip(page, time),
    is_cheering: is_back,
    is_ringmaster_left: is_ringmaster_left(page.setup),
  }
}

// Whatever has left a place empty is drawn there faintly, for the arrows to join.
fn starting_places(page: Page) -> List<Effect> {
  left = page.accident.earlier.details().filter(detail => page.leftovers.is_free(detail.spot))
  [Effect.ghost(clown_at(page, 0))] + left.map(detail => Effect.echo(resting(detail, 0)))
}

// An arrow goes to a prop's faint copy if it has one, and otherwise to the prop itself.
fn shown_on(began: Detail, page: Page) -> Spot {
  if page.leftovers.is_free(began.spot) { return began.spot }
  page.leftovers.spots.get(began.prop) else panic("no prop leaves the ring")
}

// A word swells quickly to its full size.
fn lettering_size(time: F64) -> F64 { 16.0 + 20.0 * progress(time, launch, launch + 0.12) }

fn bang_at(point: Point, time: F64) -> List<Effect> {
  if impact <= time < impact + 0.25 { [:bang(point, 1.7 + 2.0 * (time - impact))] } else { [] }
}

fn noise_between(from: Point, to: Point, time: F64) -> Effect {
  :noise(from, 20.0 + from.distance_to(to) * progress(time, launch, impact))
}

fn turn_effects(turn: Turn, at: Point, time: F64) -> List<Effect> {
  if not (launch <= time < 1.0) { return [] }
  prop = turn.detail.prop
  home_x = spot_x(turn.detail.spot)

  // The word keeps out of the way of a prop that's going up to meet him.
  word_at = if turn.strike.y <= catch_y {
    turn.strike + Point(direction(turn.strike.x, home_x) * 150.0, -40)
  } else {
    Point((home_x * 2.0 + turn.strike.x) / 3.0, net_y - 20.0)
  }

  word = Effect.word(cry(prop), word_at, prop.gives, lettering_size(time))
  if prop.gives == :fright {
    return [noise_between(at.raised(55), turn.strike, time), word]
  }

  (if turn.has_hit { bang_at(turn.strike, time) } else { [] }) + [word]
}

// Whatever flies off him comes back, since only props are left lying about.
fn stumble_effects(page: Page, time: F64) -> List<Effect> {
  if not (launch <= time < 1.0) { return [] }
  scene = page.setup.scene
  clown = clown_at(page, time)
  first = page.accident.links.first()?.detail
  target = first.map(it => strike_on(it.spot, scene.slip.force, spot_x(scene.starts_at)))
    else on_floor(scene.starts_at) + Point(clown.facing * 52.0, -10)
  part = out_and_back(time)
  slip: Effect = match scene.slip {
    :noise => noise_between(clown.at.raised(95), target, time)
    :hat => :hat(Arc { from: clown.at.raised(120), to: target, lift: 110 }.at(part), time * 14.0)
    :shoe => :shoe(Arc { from: clown.at, to: target, lift: 110 }.at(part), time * 14.0)
    :tape => :tape(Arc { from: clown.at.raised(40), to: target, lift: -60 }.points(part, 14))
  }

  // The word drifts ahead, so that it's still clear of his head as the first prop is set off.
  ahead = 170.0 + 24.0 * progress(time, 0.3, impact)
  word_at = on_wire(scene.starts_at) + Point(clown.facing * ahead, -105)
  word = Effect.word(lines(scene).noise, word_at, scene.slip.force, lettering_size(time) * 1.3)
  has_hit = first is not none and scene.slip != :noise
  (if has_hit { bang_at(target, time) } else { [] }) + [slip, word]
}

fn closing_effects(page: Page, fallen_for: F64) -> List<Effect> {
  x = spot_x(page.setup.scene.falls_at)
  if page.is_saved() and fallen_for >= back_on_wire {
    side = direction(x, tent_width / 2.0)
    [
      :confetti(fallen_for - 1.0),
      :word("TA-DAA!", Point(x + side * 175.0, wire_y - 60.0), :bounce, 46),
    ]
  } else if not page.is_saved() and fallen_for >= hits_net {
    [:word("FLUMP!", Point(x, wire_y + 45.0), :push, 46)]
  } else {
    []
  }
}
