// A place or a step on the ground. The middle of the square is (0, 0), and y points down.
pub data Point { x: F64 = 0.0, y: F64 = 0.0 }
pub Point is vector

// Angles are in radians, and go clockwise from the right.
pub fn Point.at_angle(angle: F64) -> Point { Point { x: angle.cos(), y: angle.sin() } }

pub fn Point.dot(self, other: Point) -> F64 { @x * other.x + @y * other.y }
pub fn Point.length(self) -> F64 { @dot(self).sqrt() }
pub fn Point.distance_to(self, other: Point) -> F64 { (other - self).length() }
pub fn Point.toward(self, other: Point, share: F64) -> Point { self + (other - self) * share }

pub fn Point.turned(self, angle: F64) -> Point {
  (cos, sin) = (angle.cos(), angle.sin())
  Point { x: @x * cos - @y * sin, y: @x * sin + @y * cos }
}

pub fn Point.limited_to(self, limit: F64) -> Point {
  length = @length()
  if length <= limit { self } else { self * (limit / length) }
}

// How far along the segment its nearest point to this one is, from 0 to 1.
pub fn Point.share_along(self, from: Point, to: Point) -> F64 {
  along = to - from
  ((self - from).dot(along) / along.dot(along)).clamp(0.0, 1.0)
}
