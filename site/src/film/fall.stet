// Moves the clown through an accident: along the wire, off it, and back up or into the net.
import math { tau }
import ../art/layout { direction, net_y, on_wire, tent_width }
import ../art/people { Clown }
import ../art/point { Arc, Point }
import ../art/shots { Load, carried }
import ../rules/comic { Page }
import ./timing { falling_beat, impact, launch, progress }
import ./turns { catch_y }

// These are counted from the start of the beat in which he falls.
pub const hits_net = 0.85
pub const back_on_wire = 1.4

pub fn clown_at(page: Page, time: F64) -> Clown {
  fallen_for = time - falling_beat(page)
  if fallen_for < launch { return staggering(page, time) }

  edge = on_wire(page.setup.scene.falls_at)
  (low, facing) = (Point(edge.x, catch_y), heading(page))
  falling = Clown { at: edge, facing, mood: :alarmed, flail: (time * 26.0).sin() }
  if fallen_for < impact {
    part = progress(fallen_for, launch, impact)
    return Clown { ..falling, at: edge.toward(low, part * part), tilt: -0.35 * facing * part }
  }

  if page.is_saved() {
    part = progress(fallen_for, impact, back_on_wire)
    if part == 1.0 { return Clown { at: edge, facing, mood: :glad } }
    return Clown {
      ..falling,
      at: Arc { from: low, to: edge, lift: 100 }.at(part),
      tilt: facing * (tau * part - 0.35 * (1.0 - part)),
    }
  }

  part = progress(fallen_for, impact, hits_net)
  in_net = Point(edge.x, net_y + net_dip(page, time) + 34.0)
  lying = Clown { ..falling, at: low.toward(in_net, part), tilt: -facing * (0.35 + part * 0.85) }
  if part == 1.0 { Clown { ..lying, mood: :dazed, flail: 0 } } else { lying }
}

fn heading(page: Page) -> F64 {
  direction(F64(page.setup.scene.starts_at), F64(page.setup.scene.falls_at))
}

fn staggering(page: Page, time: F64) -> Clown {
  scene = page.setup.scene
  part = progress(time, impact, falling_beat(page) + launch)
  Clown {
    at: on_wire(scene.starts_at).toward(on_wire(scene.falls_at), part),
    facing: heading(page),
    tilt: (time * 8.0).sin() * 0.25 * (1.0 - part.powi(6)),
    mood: :alarmed,
    flail: (time * 26.0).sin(),
    lost: if launch <= time < 1.0 { scene.slip } else { none },
  }
}

// The net springs for a moment, and then sags under him.
pub fn net_dip(page: Page, time: F64) -> F64 {
  since = time - falling_beat(page) - hits_net
  if page.is_saved() or since < 0.0 { return 0 }
  26.0 * (1.0 - (-3.0 * since).exp() * (since * 12.0).cos())
}

// As in any cartoon, the load hangs in the air until it's clear that he isn't coming back.
pub fn load_at(page: Page, time: F64) -> Load {
  fallen_for = time - falling_beat(page)
  scene = page.setup.scene
  if fallen_for < launch { return carried(scene, clown_at(page, time)) }

  hanging = carried(scene, Clown { at: on_wire(scene.falls_at), facing: heading(page) })
  if page.is_saved() {
    part = progress(fallen_for, impact + 0.15, back_on_wire + 0.2)
    return Load { ..hanging, at: Arc { from: hanging.at, to: hanging.at, lift: 90 }.at(part) }
  }

  side = direction(hanging.at.x, tent_width / 2.0)
  beside_him =
    Point(on_wire(scene.falls_at).x + side * (150.0 + 14.0 * F64(scene.page)), net_y + 14.0)
  part = progress(fallen_for, 1.0, 1.5)
  Load {
    ..hanging,
    at: Arc { from: hanging.at, to: beside_him, lift: 90 }.at(part),
    tilt: -0.12 * side * part,
  }
}
