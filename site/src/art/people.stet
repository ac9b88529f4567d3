// Draws Mr. Watts and the ringmaster, each standing on the origin and facing right.
import ../rules/story { Slip }
import ./colors { blue, brown, gold, gray, green, ink, orange, red, white }
import ./pen { Pen }
import ./point { Point }
import ./tent { draw_bulb }

pub const clown_height = 138.0

pub type Mood = calm | alarmed | glad | dazed

pub data Clown {
  at: Point,
  facing: F64 = 1.0,
  tilt: F64 = 0.0,
  mood: Mood = :calm,
  // This swings between -1 and 1, and moves his arms and legs.
  flail: F64 = 0.0,
  // This is what has just flown off him.
  lost: Slip? = none,
  has_bulb: Bool = true,
}

pub fn draw_clown(pen: Pen, clown: Clown) {
  // He turns about his middle, so that a somersault doesn't swing him round by the feet.
  pen.at(
    clown.at.raised(60),
    () => pen.at(Point(0, 60), () => {
      legs(pen, clown)
      arms(pen, clown)
      overalls(pen)
      pen.at(Point(2, -101), () => head(pen, clown))
    }),
    tilt: clown.tilt,
    facing: clown.facing,
  )
}

fn legs(pen: Pen, clown: Clown) {
  kick = clown.flail * if clown.mood == :alarmed { 16.0 } else { 2.0 }
  back = Point(-12.0 - kick.abs(), -max(kick, 0.0))
  front = Point(12.0 + kick.abs(), min(kick, 0.0))
  pen.limb("M-9 -40 L{back.x} {back.y - 12.0} M9 -40 L{front.x} {front.y - 12.0}", 13, blue)
  pen.at(back, () => draw_shoe(pen), facing: -1.0)
  if clown.lost == :shoe {
    pen.oval(front.x + 4.0, front.y - 6.0, 10, 6, green)
  } else {
    pen.at(front, () => draw_shoe(pen))
  }
}

pub fn draw_shoe(pen: Pen) { pen.shape("M-8 0 v-12 h14 q24 -12 26 6 q0 6 -6 6z", red) }

pub fn draw_hat(pen: Pen) {
  pen.shape("M-11 0 q-2 -17 11 -17 q13 0 11 17z", green)
  pen.limb("M-16 0 h32", 3, green)
}

// One hand is for whatever he's been given, and the other is for the new bulb.
fn arms(pen: Pen, clown: Clown) {
  wave = clown.flail * if clown.mood == :alarmed { 24.0 } else { 4.0 }
  back = if clown.mood == :alarmed { Point(-50, -96.0 - wave) } else { Point(-30, -134) }
  front = Point(52, (if clown.mood == :glad { -108.0 } else { -80.0 }) + wave)
  sleeves = "M-14 -72 Q-48 -80 {back.x} {back.y} M14 -72 Q36 -62 {front.x} {front.y}"
  pen.limb(sleeves, 9, white)
  pen.dashes(sleeves, 5, red)
  if clown.has_bulb {
    pen.at(front.raised(19), () => draw_bulb(pen, "#fff9c9"), tilt: 3.14, size: 0.8)
  }

  for hand in [back, front] { pen.oval(hand.x, hand.y, 7.5, 7.5, white) }
}

fn overalls(pen: Pen) {
  pen.shape("M-15 -80 q-24 40 -4 50 h38 q20 -10 -4 -50z", blue)
  pen.limb("M-24 -44 q24 8 48 0", 4, brown)
  pen.oval(16, -40, 7, 7, gold)
  pen.dot(16, -40, 2)
  pen.dot(0, -62, 4, color: gold)
  for x in [-16.0, 16.0, -6.0, 6.0] { pen.oval(x, -76.0 - x.abs() / 4.0, 8, 6, gold) }
}

fn head(pen: Pen, clown: Clown) {
  for x in [-22.0, 22.0] {
    pen.oval(x, -1, 9, 9, orange)
    pen.oval(x * 0.9, -12, 9, 9, orange)
  }

  pen.oval(0, 0, 21, 22, white)
  if clown.lost != :hat { pen.at(Point(0, -20), () => draw_hat(pen), tilt: 0.12) }
  match clown.mood {
    :calm | :alarmed => for x in [-6.0, 10.0] { pen.eye(x, -7, clown.mood == :alarmed) }
    :glad => pen.line("M-10 -6 q4 -7 8 0 M6 -6 q4 -7 8 0", width: 2.5)
    :dazed => pen.line("M-10 -11 l7 7 m0 -7 l-7 7 M7 -11 l7 7 m0 -7 l-7 7", width: 2.2)
  }

  match clown.mood {
    :calm => pen.line("M-7 11 q9 5 18 0", width: 4.0, color: red)
    :alarmed => pen.oval(2, 13, 6, 6.5, ink)
    :glad => pen.shape("M-10 7 q12 22 24 0z", red)
    :dazed => pen.line("M-8 13 q3 -5 6 0 t6 0 t6 0", width: 3.5, color: red)
  }

  pen.oval(3, 1, 6.5, 6, red)
}

pub fn draw_ringmaster(pen: Pen) {
  pen.limb("M-7 -30 V-5 h5 M8 -30 V-5 h6", 7, ink)
  pen.shape("M-12 -76 q-12 30 -16 58 l22 -12 h24 q4 -26 -6 -46z", red)
  for y in [-62.0, -52.0, -42.0] { pen.dot(8, y, 2.5, color: gold) }
  pen.oval(-15, -86, 10, 10, ink)
  pen.oval(0, -88, 15, 16, "#c98a5e")
  pen.shape("M-20 -100 h40 v-4 h-8 l3 -26 h-30 l3 26 h-8z", ink)
  pen.patch("M-12 -111 h24 v6 h-24z", gold)
  pen.eye(6, -91, false)
  pen.shape("M12 -84 l30 -16 v32 l-30 -10z", gray)
  pen.oval(42, -84, 4, 16, white)
  pen.limb("M0 -66 q14 10 24 -6", 7, red)
  pen.oval(25, -73, 5, 5, white)
}
