// Draws what he's given to carry in each scene. Each rests on the origin.
import ../rules/story { Scene }
import ./colors {
  blue, brown, cream, gold, gray, green, orange, pink, purple, red, sky, teal, white,
}
import ./pen { Pen, oval_path }
import ./point { Point }

pub fn draw_load(pen: Pen, scene: Scene) {
  match scene {
    :bulb => return
    :teacups => teacups(pen)
    :duck => duck(pen)
    :cake => cake(pen)
    :goldfish => goldfish(pen)
    :armchair => armchair(pen)
    :bathtub => bathtub(pen)
    :piano => piano(pen)
    :boat => boat(pen)
    :cottage => cottage(pen)
    :whale => whale(pen)
  }
}

fn teacups(pen: Pen) {
  pen.limb("M-46 -3 h92", 4, gray)
  for i in 0..9 {
    at = Point(F64(i % 3 - 1) * 29.0 + F64(i / 3 % 2) * 5.0, -7.0 - F64(i / 3) * 20.0)
    pen.at(at, () => {
      pen.line("M9 -15 q10 2 -1 9", width: 2.5)
      pen.shape("M-11 -19 h22 q0 19 -11 19 t-11 -19z", [white, pink, teal, gold][i % 4])
    })
  }
}

fn duck(pen: Pen) {
  pen.shape("M30 -52 q22 -2 18 6 q-8 7 -20 3z", orange)
  pen.shape("M-40 -42 q14 14 38 6 a20 20 0 1 1 28 3 q20 33 -22 33 q-46 0 -44 -42z", gold)
  pen.line("M-18 -22 q12 14 28 0")
  pen.eye(19, -55, false)
}

fn cake(pen: Pen) {
  for tier in 0..4 {
    (half, top) = (54.0 - F64(tier) * 12.0, -28.0 - F64(tier) * 23.0)
    pen.shape("M{-half} {top} h{2.0 * half} v23 h{-2.0 * half}z", white)
    pen.shape("M{-half} {top} v6 {"q6 11 12 0 ".repeat(9 - 2 * tier)} v-6z", pink)
  }

  pen.limb("M-62 -3 h124", 4, gray)
  pen.shape("M0 -97 c-24 -14 -8 -28 0 -16 c8 -12 24 2 0 16z", red)
}

fn goldfish(pen: Pen) {
  pen.shape("M-22 0 a46 46 0 0 1 -6 -78 h56 a46 46 0 0 1 -6 78z", white)
  pen.shape("M-22 0 a46 46 0 0 1 -21 -60 q21 -8 43 0 t43 0 a46 46 0 0 1 -21 60z", sky)
  pen.shape("M-12 -30 l-16 -12 v24z", orange)
  pen.oval(4, -30, 19, 13, orange)
  pen.eye(12, -32, true)
}

fn armchair(pen: Pen) {
  pen.shape("M-44 -12 v-70 q44 -30 88 0 v70z", green)
  pen.shape("M-22 -30 q0 -46 22 -46 t22 46 l4 14 h-52z", purple)
  pen.oval(0, -112, 9, 8, gray)
  pen.oval(0, -92, 20, 17, gray)
  pen.oval(0, -85, 15, 14, cream)
  pen.line("{oval_path(-6, -87, 5, 5)} {oval_path(6, -87, 5, 5)} M-5 -78 q5 4 10 0", width: 1.8)
  pen.shape("M-11 -52 h22 l3 42 h-26z", red)
  pen.line("M-22 -64 l36 16 M22 -64 l-36 16", width: 2.5)
  for side in [-1.0, 1.0] { pen.limb("M{side * 48.0} -46 V-14", 20, green) }
  pen.limb("M-50 -5 h100", 6, brown)
}

fn bathtub(pen: Pen) {
  pen.limb("M-66 -50 v-50 q0 -16 22 -12", 5, gray)
  pen.shape("M-48 -116 l20 -4 l-8 22z", gray)
  for i in 0..7 {
    pen.oval(F64(i) * 19.0 - 52.0, -58.0 - F64(i * 7 % 3) * 7.0, 14, 14, sky)
  }

  pen.limb("M-46 -12 l-6 10 M46 -12 l6 10", 7, gold)
  pen.shape("M-76 -52 h152 q-2 46 -42 46 h-68 q-40 0 -42 -46z", white)
  pen.limb("M-79 -53 h158", 6, white)
}

fn piano(pen: Pen) {
  pen.limb("M-76 -30 V-4 M0 -30 V-4 M78 -30 V-4", 8, "#4b3a58")
  pen.line("M50 -66 L62 -108", width: 4.0)
  pen.shape("M-92 -66 l168 -56 l4 9 l-140 47z", "#4b3a58")
  pen.shape("M-98 -66 h180 q18 0 18 20 v20 h-198z", "#4b3a58")
  pen.shape("M-86 -50 h150 v18 h-150z", white)
  for key in 0..14 {
    if key % 7 is not (2 | 6) { pen.line("M{F64(key) * 10.5 - 76.0} -48 v7", width: 4.5) }
  }
}

fn boat(pen: Pen) {
  pen.limb("M0 -40 V-126", 4, brown)
  pen.shape("M7 -122 q56 30 66 72 h-66z", white)
  pen.shape("M-7 -112 l-54 62 h54z", red)
  pen.shape("M-106 -46 q106 12 214 -6 q-22 52 -58 52 h-112 q-34 0 -44 -46z", blue)
  for x in [-44.0, 0.0, 44.0] { pen.oval(x, -21, 8, 8, gold) }
}

fn cottage(pen: Pen) {
  pen.shape("M52 -128 h22 v40 h-22z", red)
  pen.shape("M-100 -8 v-66 h200 v66z", cream)
  pen.shape("M-118 -66 l38 -50 h160 l38 50z", orange)
  pen.line("M-98 -83 h196 M-86 -100 h172", width: 1.5)
  pen.shape("M-16 -8 v-34 q16 -20 32 0 v34z", teal)
  for x in [-76.0, 40.0] {
    pen.shape("M{x} -54 h36 v28 h-36z", sky)
    pen.line("M{x + 18.0} -54 v28 M{x} -40 h36", width: 2.0)
  }

  pen.limb("M-112 -6 h224", 8, green)
}

fn whale(pen: Pen) {
  pen.limb("M60 -96 q0 -32 -20 -26 M60 -96 q0 -32 20 -26", 5, sky)
  pen.shape("M-112 -80 q-30 -4 -32 -32 q24 0 36 14 q8 -20 32 -20 q2 28 -20 38z", blue)
  pen.shape(
    "M-114 -84 q-4 84 114 84 h70 q58 0 58 -48 t-68 -50 q-50 0 -96 38 q-50 24 -60 -24z",
    blue,
  )
  pen.shape("M22 -1 q20 -40 104 -32 q-10 32 -56 32z", white)
  pen.shape("M4 -36 q-6 34 -36 26 q6 -24 36 -26z", blue)
  pen.eye(72, -58, true)
  pen.dot(52, -42, 7, color: pink)
}
