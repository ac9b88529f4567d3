// A position or an offset in a picture, with y pointing down.
pub data Point { x: F64 = 0.0, y: F64 = 0.0 }
pub Point is vector

pub fn Point.new(x: F64, y: F64) -> Point { Point { x, y } }

pub fn Point.toward(self, other: Point, part: F64) -> Point { self + (other - self) * part }

pub fn Point.raised(self, height: F64) -> Point { Point(@x, @y - height) }
