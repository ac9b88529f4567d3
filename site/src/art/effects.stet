// The comic-book marks that are drawn over a scene: noises, bangs, arrows and confetti.
import math { tau }
import ../rules/props { Force }
import ./colors { blue, force_color, gold, green, red, white }
import ./figures { Figure, draw_figure }
import ./layout { tent_width }
import ./pen { Pen, oval_path, path_through, word_reach }
import ./people { Clown, draw_clown, draw_hat, draw_shoe }
import ./point { Arc, Point }

const word_slant = 0.1

pub type Effect =
  | word(text: Text, at: Point, force: Force, size: F64)
  | noise(from: Point, radius: F64)
  | bang(at: Point, size: F64)
  | hat(at: Point, spin: F64)
  | shoe(at: Point, spin: F64)
  | tape(path: List<Point>)
  | arrow(force: Force, arc: Arc, label: Text)
  | glow(at: Point, force: Force)
  | ghost(clown: Clown)
  | echo(figure: Figure)
  | confetti(age: F64)

pub fn draw_effect(pen: Pen, effect: Effect) {
  match effect {
    :word(text, at, force, size) =>
      pen.at(at, () => pen.word(text, size, force_color(force)), tilt: -word_slant)
    :noise(from, radius) => noise(pen, from, radius)
    :bang(at, size) => pen.at(at, () => bang(pen), size: size)
    :hat(at, spin) => pen.at(at, () => draw_hat(pen), tilt: spin, size: 1.6)
    :shoe(at, spin) => pen.at(at, () => draw_shoe(pen), tilt: spin, size: 1.6)
    :tape(path) => {
      pen.limb(path_through(path), 8, gold)
      pen.dashes(path_through(path), 2, red)
    }
    :arrow(force, arc, _) => arrow(pen, force, arc)
    :glow(at, force) =>
      pen.faded(0.5, () => pen.patch(oval_path(at.x, at.y, 47, 12), force_color(force)))
    :ghost(clown) => pen.faded(0.38, () => draw_clown(pen, clown))
    :echo(figure) => pen.faded(0.25, () => draw_figure(pen, figure))
    :confetti(age) => confetti(pen, age)
  }
}

// Returns a word's middle, and how far from there it's drawn. It's none for any other effect.
pub fn Effect.word_box(self) -> (Point, Point)? {
  :word(text, at, _, size) = self else return none
  reach = word_reach(text, size)
  (at, reach + Point(reach.y, reach.x) * word_slant)
}

fn noise(pen: Pen, from: Point, radius: F64) {
  for (part, opacity) in [(1.0, 0.75), (0.8, 0.45), (0.6, 0.2)] {
    ring = oval_path(from.x, from.y, radius * part, radius * part)
    pen.faded(opacity, () => pen.line(ring, width: 5.0, color: force_color(:fright)))
  }
}

fn bang(pen: Pen) {
  spikes = List.filled_by(16, i => {
    angle = F64(i) * tau / 16.0
    Point(angle.cos(), angle.sin()) * if i % 2 == 0 { 30.0 } else { 14.0 }
  })

  pen.shape(path_through(spikes) + "z", gold)
}

// A push is a solid line, a fright is jagged and a bounce is dashed, so color isn't the only clue.
// Its number is left to badges.stet.
fn arrow(pen: Pen, force: Force, arc: Arc) {
  color = force_color(force)
  length = arc.from.distance_to(arc.to) + arc.lift
  var points = arc.points(1, (length / 13.0).to_int_clamped(4, 80))
  heading = arc.to - arc.at(0.95)
  if force == :fright {
    side = Point(arc.from.y - arc.to.y, arc.to.x - arc.from.x) * (5.0 / length)
    for i in 1..points.size - 2 { points[i] = points[i] + side * F64(i % 2 * 2 - 1) }
  }

  path = path_through(points)
  pen.line(path, width: 10.0, color: white)
  if force == :bounce {
    pen.dashes(path, 5, color)
  } else {
    pen.line(path, width: 5.0, color: color)
  }

  pen.at(arc.to, () => {
    pen.line("M4 0 l-18 -10 v20z", width: 5.0, color: white)
    pen.patch("M4 0 l-18 -10 v20z", color)
  }, tilt: heading.y.atan2(heading.x))
}

fn confetti(pen: Pen, age: F64) {
  for i in 0..70 {
    x = F64(i * 62 % 101) / 100.0 * tent_width
    y = age * (150.0 + F64(i * i * 53 % 170)) - F64(i * 31 % 140) - 20.0
    color = [red, gold, green, blue][i * i / 3 % 4]
    pen.at(Point(x, y), () => pen.patch("M-6 -3 h12 v6 h-12z", color), tilt: age * 6.0 + F64(i))
  }
}
