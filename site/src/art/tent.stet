// Draws the big top. It's all in pale colors without ink, so that the props stand out.
import ../rules/ring { spot_count }
import ./colors { gold, gray, ink, red, white }
import ./layout { bulb_at, floor_y, net_y, spot_x, tent_width, wire_y }
import ./pen { Pen, oval_path }
import ./point { Point }

const pole_x = 34.0
const faces = "rgb(150 80 90 / 0.4)"

// `cheer` is how high the crowd jumps.
pub fn draw_tent(pen: Pen, seconds: F64, cheer: F64) {
  canvas_walls(pen)
  for row, color in ["#f6d0b8", "#f1c1ae", "#e9b0a5"] { crowd_row(pen, row, color, seconds, cheer) }
  sawdust(pen)
  for x in [pole_x, tent_width - pole_x] { pole(pen, x) }
}

fn canvas_walls(pen: Pen) {
  pen.patch("M-400 -400 H1600 V640 H-400z", "#fff3d9")
  for stripe in -8..8 {
    x = 600.0 + F64(stripe) * 170.0 - 42.0
    top = 600.0 + (x - 600.0) * 0.25
    pen.patch("M{top} -260 Q{x} 60 {x} 420 h85 Q{x + 85.0} 60 {top + 21.0} -260z", "#ffdcc4")
  }

  for flag in -2..26 {
    x = F64(flag) * 50.0
    color = ["#f4938a", "#ffd66e", "#8fd3ca"][flag.floor_mod(3)]
    pen.patch("M{x} -200 h50 V6 q-25 40 -50 0z", color)
  }
}

fn crowd_row(pen: Pen, row: Int, color: Str, seconds: F64, cheer: F64) {
  bench_y = 392.0 + F64(row) * 50.0
  for seat in -2..27 {
    // Any jumble will do, as long as each person keeps theirs from one panel to the next.
    quirk = ((seat + 5) * (seat + row * 7 + 3) * 37).floor_mod(11)
    x = F64(seat * 48 + row * 19 + quirk)
    y = bench_y - 38.0 - F64(quirk) - cheer * (seconds * 9.0 + F64(quirk)).sin().abs()
    hat = if quirk % 4 == 1 { "M{x - 11.0} {y - 7.0} l11 -24 l11 24z" } else { "" }
    pen.patch("M{x - 19.0} {bench_y} V{y + 28.0} q19 -34 38 0 V{bench_y}z", color)
    pen.patch(oval_path(x, y, 13, 14), color)
    pen.patch(hat, color)
    pen.line(
      "M{x - 5.0} {y - 4.0} v2 m10 -2 v2 M{x - 5.0} {y + 4.0} q5 5 10 0",
      width: 2.0,
      color: faces,
    )
  }

  pen.patch("M-400 {bench_y - 2.0} H1600 v70 H-400z", color)
}

fn sawdust(pen: Pen) {
  pen.patch("M-400 494 H1600 V900 H-400z", "#fbdf9f")
  pen.line("M-400 496 H1600", width: 16.0, color: white)
  pen.dashes("M-400 496 H1600", 16, "#f4938a")
  for spot in 1..=spot_count {
    pen.patch(oval_path(spot_x(spot), floor_y, 45, 10), "#efc474")
  }
}

fn pole(pen: Pen, x: F64) {
  pen.limb("M{x} {wire_y + 12.0} V{floor_y - 20.0}", 14, white)
  for band in 0..6 {
    pen.patch("M{x - 7.0} {wire_y + 30.0 + F64(band) * 42.0} l14 -10 v20 l-14 10z", red)
  }

  pen.shape("M{x - 48.0} {wire_y} h96 l-14 18 h-68z", gold)
}

// The net sags by `dip` at `x`, where he has landed in it.
pub fn draw_net(pen: Pen, x: F64, dip: F64) {
  var mesh = ""
  for knot in 0..40 {
    (left, right) = (pole_x + F64(knot) * 28.3, pole_x + F64(knot + 1) * 28.3)
    (a, b) = (net_y + dip * bell(left - x), net_y + dip * bell(right - x))
    mesh.add("M{left} {a} L{right} {b} L{left} {a + 18.0} L{right} {b + 18.0}z")
  }

  pen.line(mesh, width: 4.5, color: "#a8808a")
  pen.line(mesh, width: 2.0, color: white)
}

fn bell(offset: F64) -> F64 { (-(offset / 170.0).powi(2)).exp() }

// The wire bends to pass under his feet.
pub fn draw_wire(pen: Pen, underfoot: Point?) {
  bend = underfoot.map(point => "L{point.x} {point.y}") else ""
  pen.line("M{pole_x + 48.0} {wire_y} {bend} L{tent_width - pole_x - 48.0} {wire_y}", width: 4.0)
}

pub fn draw_lamp(pen: Pen, is_lit: Bool) {
  pen.at(bulb_at, () => {
    if is_lit {
      for radius in [60.0, 110.0, 180.0, 280.0] {
        pen.dot(0, 0, radius, color: "rgb(255 226 90 / 0.26)")
      }
    }

    pen.line("M0 -400 V-30")
    draw_bulb(pen, if is_lit { "#fff36b" } else { gray })
    pen.shape("M-8 -38 h16 l20 20 h-56z", "#2f8f6f")
  })
}

pub fn draw_bulb(pen: Pen, color: Str) {
  pen.shape("M-6 -22 h12 v9 a15 15 0 1 1 -12 0z", color)
  pen.line("M-5 4 l2.5 -5 l2.5 5 l2.5 -5 l2.5 5", width: 1.5, color: ink)
}
