// A shot is everything that one picture shows, as plain data.
import browser
import ../rules/comic { Page, Setup }
import ../rules/ring { Detail, Ring, spot_count }
import ../rules/story { Scene }
import ./badges { badges_for, draw_badge }
import ./effects { Effect, draw_effect }
import ./figures { Figure, draw_figure }
import ./layout {
  direction, floor_y, on_floor, on_wire, spot_width, spot_x, tent_height, tent_width, wire_y,
}
import ./loads { draw_load }
import ./pen { Pen }
import ./people { Clown, clown_height, draw_clown, draw_ringmaster }
import ./point { Point }
import ./tent { draw_lamp, draw_net, draw_tent, draw_wire }

// The camera sees `width` units across, around `center`.
pub data Camera {
  center: Point = Point { x: tent_width / 2.0, y: tent_height / 2.0 },
  width: F64 = tent_width,
}

pub data Load { scene: Scene, at: Point, facing: F64, tilt: F64 = 0.0 }

pub data Shot {
  camera: Camera = Camera {},
  // This keeps tails wagging and the crowd moving.
  seconds: F64 = 0.0,
  clown: Clown,
  is_on_wire: Bool = true,
  load: Load,
  figures: List<Figure>,
  // The marks go behind the props, and the effects in front.
  marks: List<Effect> = [],
  effects: List<Effect> = [],
  net_dip: F64 = 0.0,
  is_cheering: Bool = false,
  is_lit: Bool = false,
  is_ringmaster_left: Bool,
}

// The ringmaster keeps to the far platform, which leaves room for both of them to speak.
pub fn is_ringmaster_left(setup: Setup) -> Bool { setup.scene.starts_at > spot_count / 2 }

// A prop that's left alone faces the middle of the ring.
pub fn resting(detail: Detail, seconds: F64) -> Figure {
  facing = direction(spot_x(detail.spot), tent_width / 2.0)
  wiggle = (seconds * 2.0 + F64(Int(detail.prop))).sin()
  Figure { prop: detail.prop, at: on_floor(detail.spot), facing, wiggle }
}

pub fn carried(scene: Scene, clown: Clown) -> Load {
  lean = 80.0 * clown.tilt.sin() - 24.0 * clown.facing
  Load {
    scene,
    at: clown.at + Point(lean, -clown_height),
    facing: clown.facing,
    tilt: clown.tilt * 0.4,
  }
}

// Returns the earlier panel, in which nothing has happened yet.
pub fn earlier_shot(setup: Setup, ring: Ring, seconds: F64) -> Shot {
  (start, end) = (on_wire(setup.scene.starts_at), on_wire(setup.scene.falls_at))
  sway = (seconds * 1.7).sin()
  clown = Clown { at: start, facing: direction(start.x, end.x), tilt: sway * 0.05, flail: sway }
  Shot {
    seconds,
    clown,
    load: carried(setup.scene, clown),
    figures: ring.details().map(detail => resting(detail, seconds)),
    is_ringmaster_left: is_ringmaster_left(setup),
  }
}

// Returns just the floor, as a page leaves it. It's as wide as the row of spots.
pub fn leftovers_shot(page: Page) -> Shot {
  center = Point(tent_width / 2.0, floor_y - 52.0)
  camera = Camera { center, width: F64(spot_count) * spot_width }
  Shot { ..earlier_shot(page.setup, page.leftovers, 0), camera }
}

pub fn paint_shot(canvas: HTMLCanvasElement, shot: Shot) {
  pen = Pen.on(canvas, shot.camera.center, shot.camera.width) else return
  draw_tent(pen, shot.seconds, if shot.is_cheering { 14.0 } else { 0.0 })
  draw_net(pen, shot.clown.at.x, shot.net_dip)
  draw_lamp(pen, shot.is_lit)
  draw_wire(pen, if shot.is_on_wire { shot.clown.at } else { none })
  (x, facing) = if shot.is_ringmaster_left { (36.0, 1.0) } else { (tent_width - 36.0, -1.0) }
  pen.at(Point(x, wire_y), () => draw_ringmaster(pen), facing: facing)
  load = shot.load
  pen.at(load.at, () => draw_load(pen, load.scene), tilt: load.tilt, facing: load.facing)
  draw_clown(pen, shot.clown)
  for mark in shot.marks { draw_effect(pen, mark) }
  for figure in shot.figures { draw_figure(pen, figure) }
  for effect in shot.effects { draw_effect(pen, effect) }
  for badge in badges_for(shot.effects) { draw_badge(pen, badge) }
}
