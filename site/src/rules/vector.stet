import math { pi, tau }

// A position or a velocity in a plane. On the sea, x runs east and y runs south, so angles go
// clockwise from east.
pub data Vector { x: F64 = 0.0, y: F64 = 0.0 }
pub Vector is vector

pub fn xy(x: F64, y: F64) -> Vector { Vector { x, y } }
pub fn toward(angle: F64) -> Vector { xy(angle.cos(), angle.sin()) }

pub fn Vector.length(self) -> F64 { (@x * @x + @y * @y).sqrt() }
pub fn Vector.distance_to(self, other: Vector) -> F64 { (other - self).length() }
pub fn Vector.angle(self) -> F64 { @y.atan2(@x) }
pub fn Vector.dot(self, other: Vector) -> F64 { @x * other.x + @y * other.y }
pub fn Vector.cross(self, other: Vector) -> F64 { @x * other.y - @y * other.x }

pub fn Vector.turned(self, angle: F64) -> Vector {
  unit = toward(angle)
  xy(@x * unit.x - @y * unit.y, @x * unit.y + @y * unit.x)
}

// A vector of zero has no direction, so it stays zero.
pub fn Vector.with_length(self, length: F64) -> Vector {
  if @length() == 0.0 { self } else { self * (length / @length()) }
}

pub fn Vector.at_most(self, length: F64) -> Vector { @with_length(min(@length(), length)) }

// The nearest point in the box that reaches from -corner to corner.
pub fn Vector.kept_within(self, corner: Vector) -> Vector {
  xy(min(max(@x, -corner.x), corner.x), min(max(@y, -corner.y), corner.y))
}

pub fn Vector.is_within(self, corner: Vector) -> Bool {
  @x.abs() <= corner.x and @y.abs() <= corner.y
}

// The shorter turn from one angle to another, which is positive if it's clockwise.
pub fn turn_between(from: F64, to: F64) -> F64 { (to - from + pi).floor_mod(tau) - pi }

expect xy(3.0, 0.0).turned(pi / 2.0).distance_to(xy(0.0, 3.0)) < 1e-9
expect xy(9.0, -9.0).kept_within(xy(10.0, 4.0)) == xy(9.0, -4.0)
expect turn_between(0.1, tau - 0.1).is_near(-0.2, 1e-9)
