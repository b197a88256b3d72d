// Lengths are in centimeters, with y pointing up from the ground. Angles are in degrees.

pub data Vector { x: F64 = 0.0, y: F64 = 0.0 }
pub Vector is vector

pub fn Vector.length(self) -> F64 { @x.hypot(@y) }

// Turns the vector clockwise.
pub fn Vector.turned(self, degrees: F64) -> Vector {
  (sin, cos) = (degrees.to_radians().sin(), degrees.to_radians().cos())
  Vector { x: @x * cos + @y * sin, y: @y * cos - @x * sin }
}

// Where an umbrella's hub is, and how far it's tilted clockwise from upright.
pub data Pose { hub: Vector, tilt: F64 = 0.0 }

// Where a point of the umbrella is, given its offset from the hub of an upright one.
pub fn Pose.place(self, offset: Vector) -> Vector { @hub + offset.turned(@tilt) }

pub data Block { left: F64, right: F64, bottom: F64 = 0.0, top: F64 }

pub fn Block.padded(self, by: F64) -> Block {
  Block { left: @left - by, right: @right + by, bottom: @bottom - by, top: @top + by }
}

// Whether any part of the line from `a` to `b` is in the block. Testing the whole line means that a
// fast umbrella can't skip through a thin post between two ticks.
pub fn Block.is_crossed_by(self, a: Vector, b: Vector) -> Bool {
  if max(a.x, b.x) < @left or min(a.x, b.x) > @right { return false }
  if max(a.y, b.y) < @bottom or min(a.y, b.y) > @top { return false }

  // The line can still pass by a corner, which leaves the whole block to one side of it.
  along = b - a
  to_center = Vector { x: @left + @right, y: @bottom + @top } / 2.0 - a
  reach = (along.y.abs() * (@right - @left) + along.x.abs() * (@top - @bottom)) / 2.0
  (along.x * to_center.y - along.y * to_center.x).abs() <= reach
}
