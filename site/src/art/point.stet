// A position or an offset in a picture, with y pointing down.
pub data Point { x: F64 = 0.0, y: F64 = 0.0 }
pub Point is vector

pub fn Point.new(x: F64, y: F64) -> Point { Point { x, y } }

pub fn Point.toward(self, other: Point, part: F64) -> Point { self + (other - self) * part }

pub fn Point.distance_to(self, other: Point) -> F64 { (other.x - @x).hypot(other.y - @y) }

pub fn Point.raised(self, height: F64) -> Point { Point(@x, @y - height) }

// The path of something that's thrown. Halfway along, it's `lift` above the straight line.
pub data Arc { from: Point, to: Point, lift: F64 = 0.0 }

pub fn Arc.at(self, part: F64) -> Point {
  @from.toward(@to, part).raised(4.0 * @lift * part * (1.0 - part))
}

// Returns evenly timed points along the first `part` of the arc, including both ends.
pub fn Arc.points(self, part: F64, steps: Int) -> List<Point> {
  List.filled_by(steps + 1, i => @at(part * F64(i) / F64(steps)))
}
