// Lengths are in centimeters, with y pointing up from the ground. Angles are in degrees.

pub data Vector { x: F64 = 0.0, y: F64 = 0.0 }
pub Vector is vector

pub fn Vector.length(self) -> F64 { @x.hypot(@y) }

// Turns the vector clockwise.
pub fn Vector.turned(self, degrees: F64) -> Vector {
  (sin, cos) = (degrees.to_radians().sin(), degrees.to_radians().cos())
  Vector { x: @x * cos + @y * sin, y: @y * cos - @x * sin }
}

// Where an umbrella's hub is, and how far it's tilted clockwise from upright.
pub data Pose { hub: Vector, tilt: F64 = 0.0 }

// Where a point of the umbrella is, given its offset from the hub of an upright one.
pub fn Pose.place(self, offset: Vector) -> Vector { @hub + offset.turned(@tilt) }

pub data Block { left: F64, right: F64, bottom: F64 = 0.0, top: F64 }

// Blocks that only share an edge or a corner touch too.
pub fn Block.touches(self, other: Block) -> Bool {
  @left <= other.right and other.left <= @right and @bottom <= other.top and other.bottom <= @top
}

// Whether any part of the line from `a` to `b` is in the block. Testing the whole line means that a
// fast umbrella can't skip through a thin post between two ticks.
pub fn Block.is_crossed_by(self, a: Vector, b: Vector) -> Bool {
  if max(a.x, b.x) < @left or min(a.x, b.x) > @right { return false }
  if max(a.y, b.y) < @bottom or min(a.y, b.y) > @top { return false }

  // The line can still pass by a corner, which leaves the whole block to one side of it.
  along = b - a
  to_center = Vector { x: @left + @right, y: @bottom + @top } / 2.0 - a
  reach = (along.y.abs() * (@right - @left) + along.x.abs() * (@top - @bottom)) / 2.0
  (along.x * to_center.y - along.y * to_center.x).abs() <= reach
}

// The proofs below allow for rounding, so they need a limit. It's 100 m, and a site is 18 m wide.
spec fn is_in_range(x: F64) -> Bool { x.abs() <= 1e4 }

spec fn are_in_range(block: Block, a: Vector, b: Vector) -> Bool {
  is_in_range(a.x)
    and is_in_range(a.y)
    and is_in_range(b.x)
    and is_in_range(b.y)
    and is_in_range(block.left)
    and is_in_range(block.right)
    and block.left <= block.right
    and is_in_range(block.bottom)
    and is_in_range(block.top)
    and block.bottom <= block.top
}

// Nothing slips through a block: if the point that's any share of the way along a line is inside
// it, by a hundredth of a millimeter, then the line crosses it.
pub proof fn misses_no_strike(block: Block, a: Vector, b: Vector, share: F64) {
  require are_in_range(block, a, b), 0.0 <= share <= 1.0
  require (b.x - a.x).abs() + (b.y - a.y).abs() >= 0.01
  require block.left + 0.001 <= a.x + (b.x - a.x) * share <= block.right - 0.001
  require block.bottom + 0.001 <= a.y + (b.y - a.y) * share <= block.top - 0.001
  claim block.is_crossed_by(a, b)

  along = b - a
  prove min(a.x, b.x) - 1e-6 <= a.x + along.x * share <= max(a.x, b.x) + 1e-6 by {
    cases a.x <= b.x
  }

  prove min(a.y, b.y) - 1e-6 <= a.y + along.y * share <= max(a.y, b.y) + 1e-6 by {
    cases a.y <= b.y
  }

  // The center is as far to one side of the line, whether it's measured from `a` or from the point.
  to_center = Vector { x: block.left + block.right, y: block.bottom + block.top } / 2.0 - a
  (x, y) = (to_center.x - along.x * share, to_center.y - along.y * share)
  aside = along.x * to_center.y - along.y * to_center.x
  prove (aside - (along.x * y - along.y * x)).abs() <= 2e-6

  // And the point is within half the block's size of the center.
  (width, height) = (block.right - block.left, block.top - block.bottom)
  prove x.abs() <= width / 2.0 - 0.0009
  prove y.abs() <= height / 2.0 - 0.0009
  prove (along.x * y).abs() <= along.x.abs() * height / 2.0 - 0.0008 * along.x.abs() + 1e-6
  prove (along.y * x).abs() <= along.y.abs() * width / 2.0 - 0.0008 * along.y.abs() + 1e-6
  prove aside.abs() <= (along.y.abs() * width + along.x.abs() * height) / 2.0
}

// This is positive for a point that's to the left of the line from `a` through `b`, and negative
// for one to its right.
spec fn leftness(a: Vector, b: Vector, x: F64, y: F64) -> F64 {
  (b.x - a.x) * (y - a.y) - (b.y - a.y) * (x - a.x)
}

spec fn Block.lies_left_of(self, a: Vector, b: Vector) -> Bool {
  leftness(a, b, @left, @bottom) > 0.001
    and leftness(a, b, @left, @top) > 0.001
    and leftness(a, b, @right, @bottom) > 0.001
    and leftness(a, b, @right, @top) > 0.001
}

spec fn Block.lies_right_of(self, a: Vector, b: Vector) -> Bool {
  leftness(a, b, @left, @bottom) < -0.001
    and leftness(a, b, @left, @top) < -0.001
    and leftness(a, b, @right, @bottom) < -0.001
    and leftness(a, b, @right, @top) < -0.001
}

// Nothing strikes thin air. A line that misses a block either stays beyond one of its sides, or has
// all four corners on one hand, and in neither case does it cross. The 0.001 is for rounding.
pub proof fn invents_no_strike(block: Block, a: Vector, b: Vector) {
  require are_in_range(block, a, b)
  claim if (a.x < block.left and b.x < block.left) or (a.x > block.right and b.x > block.right) {
    not block.is_crossed_by(a, b)
  }

  claim if (a.y < block.bottom and b.y < block.bottom) or (a.y > block.top and b.y > block.top) {
    not block.is_crossed_by(a, b)
  }

  claim if block.lies_left_of(a, b) { not block.is_crossed_by(a, b) }
  claim if block.lies_right_of(a, b) { not block.is_crossed_by(a, b) }

  // Which corner is nearest to the line depends on the way that the line is heading.
  prove if block.lies_left_of(a, b) or block.lies_right_of(a, b) {
    not block.is_crossed_by(a, b)
  } by {
    cases block.lies_left_of(a, b)
    cases b.x - a.x >= 0.0
    cases b.y - a.y >= 0.0
  }
}
