// Places in the picture. Neighboring spots are one unit apart, and y points down.
import ./hex { Hex }

pub data Point { x: F64 = 0.0, y: F64 = 0.0 }
pub Point is vector

const row_height = 0.8660254037844386

// A pointer picks the nearest thing within this distance. It's from a spot's middle to its corners,
// so it covers the whole of a spot.
pub const pointer_reach = 0.58

pub fn center_of(spot: Hex) -> Point {
  Point { x: F64(spot.q) + F64(spot.r) / 2.0, y: F64(spot.r) * row_height }
}

pub fn polar(length: F64, angle: F64) -> Point {
  Point { x: length * angle.cos(), y: length * angle.sin() }
}

pub fn Point.length(self) -> F64 { @x.hypot(@y) }
pub fn Point.angle(self) -> F64 { @y.atan2(@x) }
pub fn Point.distance_to(self, other: Point) -> F64 { (other - self).length() }
pub fn Point.toward(self, other: Point, part: F64) -> Point { self + (other - self) * part }
pub fn Point.turned(self, angle: F64) -> Point { polar(@length(), @angle() + angle) }
