// Draws the props. Each is drawn standing on the origin and facing right, about 100 units tall.
import ../rules/props { Prop }
import ./colors {
  blue, brown, cream, gold, gray, green, ink, orange, pink, purple, red, sky, teal, white,
}
import ./pen { Pen, path_through }
import ./point { Point }

pub data Figure {
  prop: Prop,
  at: Point = Point {},
  facing: F64 = 1.0,
  is_set_off: Bool = false,
  // This swings between -1 and 1, and moves legs, wings and tails.
  wiggle: F64 = 0.0,
  // This is how far a wheel has turned, in radians.
  roll: F64 = 0.0,
  // A mop, a spring or a jet of water reaches out along these points, which are relative to `at`.
  stretch: List<Point> = [],
}

pub fn draw_figure(pen: Pen, figure: Figure) {
  pen.at(figure.at, () => draw_prop(pen, figure), facing: figure.facing)
}

fn draw_prop(pen: Pen, figure: Figure) {
  stretch = figure.stretch.map(point => Point(point.x * figure.facing, point.y))
  (is_wide_eyed, wiggle) = (figure.is_set_off, figure.wiggle)
  match figure.prop {
    :goat => goat(pen, is_wide_eyed, wiggle)
    :mop => mop(pen, stretch)
    :unicycle => unicycle(pen, figure.roll)
    :barrel => barrel(pen, figure.roll)
    :balloon => balloon(pen, wiggle)
    :mouse => mouse(pen, is_wide_eyed, wiggle)
    :parrot => parrot(pen, is_wide_eyed, wiggle)
    :drum => drum(pen, if figure.is_set_off { wiggle } else { 0.0 })
    :cat => cat(pen, is_wide_eyed, wiggle)
    :ball => ball(pen, figure.roll)
    :elephant => elephant(pen, is_wide_eyed, wiggle, stretch)
    :jack => jack(pen, wiggle, stretch)
  }
}

fn goat(pen: Pen, is_wide_eyed: Bool, wiggle: F64) {
  stride = if is_wide_eyed { wiggle * 14.0 } else { 0.0 }
  for (hip, swing) in [(-28.0, stride), (-16.0, -stride), (4.0, stride), (15.0, -stride)] {
    pen.limb("M{hip} -34 L{hip + swing} -5", 6, white)
    pen.line("M{hip + swing - 1.5} -3 h3", width: 8.0)
  }

  pen.shape("M-34 -52 l{-9.0 + wiggle * 3.0} -14 l16 8z", white)
  pen.shape(
    "M-38 -44 q0 -18 22 -17 l20 1 l8 -16 l20 8 l-7 26 q-3 16 -22 16 h-24 q-17 0 -17 -18z",
    white,
  )
  pen.patch("M-26 -59 q14 -2 22 0 q2 15 -10 15 q-13 0 -12 -15z", brown)
  pen.shape("M25 -85 q-4 -21 -24 -14 q13 2 14 18z", gold)
  pen.shape("M34 -60 l3 18 l8 -19z", cream)
  pen.shape("M12 -78 q10 -15 24 -5 l12 14 q3 11 -10 11 q-24 0 -26 -20z", white)
  pen.shape("M16 -79 q-16 -3 -20 7 q12 4 20 -2z", pink)
  pen.eye(29, -76, is_wide_eyed)
  pen.line("M36 -63 q4 2 9 0", width: 2.0)
}

fn mop(pen: Pen, stretch: [Point]) {
  head = stretch.last() else Point(9, -92)
  handle = if stretch.is_empty() {
    "M-3 -20 L9 -92"
  } else {
    path_through([Point(0, -20)] + stretch)
  }

  pen.limb(handle, 5, brown)
  pen.at(head, () => {
    pen.limb(
      "M0 -6 q-22 -4 -24 24 M0 -6 q22 -4 24 24 M0 -6 q-14 4 -14 30 M0 -6 q14 4 14 30",
      6,
      cream,
    )
    pen.limb("M0 -6 q-5 10 -5 28 M0 -6 q5 10 5 31", 6, cream)
    pen.oval(0, -7, 9, 5, red)
  })

  pen.shape("M-22 -38 a8 8 0 0 1 13 -6 a9 9 0 0 1 17 0 a8 8 0 0 1 14 6z", white)
  pen.shape("M-26 -38 h52 l-7 38 h-38z", blue)
  pen.line("M-24 -31 q24 26 48 0", width: 2.5)
}

fn unicycle(pen: Pen, roll: F64) {
  pen.at(Point(0, -29), () => {
    pen.oval(0, 0, 28, 28, ink)
    pen.oval(0, 0, 22, 22, white)
    pen.line("M-21 0 h42 M0 -21 v42 M-15 -15 l30 30 M-15 15 l30 -30", width: 1.5)
    pen.line("M-12 -7 L12 7 m-5 0 h10 M-17 -7 h10", width: 5.0, color: red)
  }, tilt: roll)

  pen.limb("M0 -29 V-84", 5, gold)
  pen.shape("M-19 -95 q16 8 38 1 q4 8 -8 10 q-28 6 -30 -11z", red)
}

fn barrel(pen: Pen, roll: F64) {
  pen.at(Point(0, -36), () => {
    pen.shape("M-24 -35 h48 q16 35 0 70 h-48 q-16 -35 0 -70z", brown)
    pen.line("M-10 -35 q-7 35 0 70 M10 -35 q7 35 0 70", width: 1.5)
    pen.limb("M-28 -21 h56 M-28 21 h56", 5, gray)
    pen.patch("M0 -12 l3 8 h9 l-7 6 l3 9 l-8 -5 l-8 5 l3 -9 l-7 -6 h9z", gold)
  }, tilt: roll)
}

fn balloon(pen: Pen, wiggle: F64) {
  pen.line("M0 -6 q-10 -10 0 -20 t{wiggle * 4.0} -18", width: 2.0)
  pen.shape("M-8 0 l3 -10 h10 l3 10z", gold)
  pen.at(Point(wiggle * 4.0, -44), () => {
    pen.shape("M-5 3 l5 -8 l5 8z", red)
    pen.shape("M0 -3 c-34 -12 -36 -60 0 -60 c36 0 34 48 0 60z", red)
    pen.line("M-15 -40 q2 -11 11 -13", width: 5.0, color: white)
  }, tilt: wiggle * 0.1)
}

fn mouse(pen: Pen, is_wide_eyed: Bool, wiggle: F64) {
  pen.limb("M-24 -10 q-22 0 -17 -18 t{wiggle * 6.0 - 3.0} -20", 3, pink)
  pen.oval(19, -47, 11, 12, gray)
  pen.shape("M-27 -4 q-4 -36 28 -36 q22 0 40 22 q-8 14 -30 14z", gray)
  pen.oval(2, -45, 14, 14, gray)
  pen.dot(2, -45, 8, color: pink)
  pen.oval(-13, -3, 8, 3.5, pink)
  pen.oval(13, -3, 8, 3.5, pink)
  pen.oval(41, -18, 4, 4, pink)
  pen.eye(23, -25, is_wide_eyed)
  pen.line("M31 -15 l-10 4 M33 -13 l-5 9", width: 1.5)
}

fn parrot(pen: Pen, is_wide_eyed: Bool, wiggle: F64) {
  pen.shape("M-20 0 q20 -14 40 0z", gold)
  pen.limb("M0 -8 V-38 M-22 -38 h44", 4, brown)
  pen.shape("M-8 -52 l-24 34 l12 -2 l20 -24z", blue)
  pen.shape("M2 -100 l-14 -10 l3 12 l-9 -2 l10 11z", gold)
  pen.shape("M-13 -50 q-6 -22 3 -44 q12 -14 25 0 q4 12 0 22 q4 30 -16 31z", green)
  if is_wide_eyed { pen.shape("M14 -80 l15 11 q-13 2 -17 -6z", orange) }
  pen.shape("M14 -94 q18 0 15 18 q-6 -6 -15 -4z", gold)
  pen.at(
    Point(-3, -73),
    () => pen.shape("M0 0 q12 14 -12 30 q-8 -22 12 -30z", red),
    tilt: if is_wide_eyed { 1.3 + wiggle * 0.6 } else { 0.0 },
  )
  pen.eye(6, -88, is_wide_eyed)
}

fn drum(pen: Pen, shudder: F64) {
  top = -52.0 + shudder * 5.0
  pen.shape("M-38 {top} V-10 q38 20 76 0 V{top}z", red)
  pen.line("M-36 -42 l12 36 l12 -30 l12 33 l12 -33 l12 30 l12 -36", color: white)
  pen.limb("M-37 -10 q37 19 74 0", 4, gold)
  pen.oval(0, top, 39, 12, gold)
  pen.oval(0, top - 1.0, 33, 8, white)
}

fn cat(pen: Pen, is_wide_eyed: Bool, wiggle: F64) {
  pen.limb("M-20 -8 q-22 0 -19 -22 t{wiggle * 8.0} -26", 7, orange)
  pen.shape("M-26 0 q-8 -44 22 -52 h16 q14 22 10 52z", orange)
  pen.patch("M2 -44 q16 4 16 42 h-18 q-6 -22 2 -42z", cream)
  pen.line("M9 0 v-18 M-24 -24 l10 3 M-19 -36 l9 4", width: 2.5)
  pen.shape("M-14 -68 l-1 -24 l15 12 h16 l15 -12 l-1 24 q4 24 -22 24 q-26 0 -22 -24z", orange)
  pen.line("M3 -79 v6 M12 -79 v6", width: 2.5)
  pen.eye(0, -64, is_wide_eyed)
  pen.eye(19, -64, is_wide_eyed)
  pen.line("M3 -54 q4 4 7 -2 q3 6 7 2 M25 -56 l14 -3 M25 -53 l13 4 M-7 -56 l-14 -3", width: 1.8)
  pen.dot(10, -58, 2.5, color: red)
}

fn ball(pen: Pen, roll: F64) {
  for i, color in [red, white, blue, gold, white, teal] {
    pen.at(
      Point(0, -34),
      () => pen.shape("M0 0 q18 -12 33 0 a33 33 0 0 1 -16.5 28.6 q3 -19 -16.5 -28.6z", color),
      tilt: roll + F64(i) * 60.0.to_radians(),
    )
  }

  pen.oval(0, -34, 6, 6, white)
}

fn elephant(pen: Pen, is_wide_eyed: Bool, wiggle: F64, jet: [Point]) {
  if jet.last() is some(splash) {
    pen.limb(path_through(jet), 13, sky)
    pen.dashes(path_through(jet), 3, white)
    for side in [-14.0, 14.0, 0.0] {
      pen.oval(splash.x + side, splash.y + side.abs() / 2.0, 13, 12, sky)
    }
  }

  pen.line("M-44 -46 q-8 8 {wiggle * 3.0 - 5.0} 22")
  pen.shape("M-42 0 q-16 -76 28 -76 q40 0 32 76 h-19 v-20 h-20 v20z", gray)
  pen.shape("M-36 -66 q16 -14 36 -8 v30 q-18 8 -36 0z", purple)
  pen.limb(
    if is_wide_eyed { "M28 -60 q20 4 14 -36" } else { "M28 -62 q17 6 13 30 q0 10 7 8" },
    11,
    gray,
  )
  pen.oval(15, -67, 23, 23, gray)
  pen.shape("M6 -84 q{-26.0 - wiggle * 4.0} -10 -24 16 q2 28 24 16z", pink)
  pen.shape("M7 -88 l3 -13 h13 l3 14z", red)
  pen.eye(24, -71, is_wide_eyed)
  pen.line("M16 -56 q5 4 10 1", width: 2.0)
}

fn jack(pen: Pen, wiggle: F64, stretch: [Point]) {
  head = stretch.last() else Point(wiggle * 3.0, -72)
  coil = if stretch.is_empty() {
    List.filled_by(5, i => Point(0, -42).toward(head, F64(i) / 4.0))
  } else {
    copy stretch
  }

  pen.limb(
    path_through(List.filled_by(coil.size, i => coil[i] + Point(7, 5) * F64(i % 2 * 2 - 1))),
    2.5,
    gray,
  )
  pen.at(head, () => {
    pen.shape("M-14 -12 q-4 -14 -14 -10 q14 -16 28 0 q14 -16 28 0 q-10 -4 -14 10z", purple)
    pen.oval(0, -4, 16, 15, cream)
    pen.eye(-6, -7, false)
    pen.eye(6, -7, false)
    pen.shape("M-8 1 q8 11 16 0z", red)
  })

  pen.shape("M-25 -44 l-17 -22 l5 -3 l17 25z", gold)
  pen.line("M25 -22 h10 v-11 h7")
  pen.shape("M-25 -44 h50 v44 h-50z", teal)
  pen.shape("M0 -36 l13 14 l-13 14 l-13 -14z", gold)
}
