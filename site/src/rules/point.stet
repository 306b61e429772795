// A place or a direction in a plane.
pub data Point { x: F64 = 0.0, y: F64 = 0.0 }
pub Point is vector

pub fn Point.length(self) -> F64 { (@x * @x + @y * @y).sqrt() }
pub fn Point.dot(self, other: Point) -> F64 { @x * other.x + @y * other.y }

// The point that's this fraction of the way to `other`.
pub fn Point.toward(self, other: Point, fraction: F64) -> Point { self + (other - self) * fraction }

// The distance to the nearest point that's between `from` and `to`.
pub fn Point.distance_to_line(self, from: Point, to: Point) -> F64 {
  along = (self - from).dot(to - from) / (to - from).dot(to - from)
  (self - from.toward(to, along.clamp(0.0, 1.0))).length()
}

// This is positive if `other` points to the left of self, when y is up.
pub fn Point.cross(self, other: Point) -> F64 { @x * other.y - @y * other.x }
