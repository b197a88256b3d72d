// Slow, plain geometry for the tests to judge by. It calls none of the rules' own functions, so
// that one slip can't change both.
import ./geometry { Block, Vector }

// The shares of the way from `from` to `to` at which a coordinate enters and leaves a range.
fn shares_within(from: F64, to: F64, low: F64, high: F64) -> (F64, F64)? {
  if from == to {
    return if low <= from <= high { some((0.0, 1.0)) } else { none }
  }

  (at_low, at_high) = ((low - from) / (to - from), (high - from) / (to - from))
  (min(at_low, at_high), max(at_low, at_high))
}

// A line touches a block if it's between the sides while it's between the bottom and the top.
pub fn touches(block: Block, a: Vector, b: Vector) -> Bool {
  across = shares_within(a.x, b.x, block.left, block.right) else return false
  up = shares_within(a.y, b.y, block.bottom, block.top) else return false
  max(0.0, max(across.0, up.0)) <= min(1.0, min(across.1, up.1))
}

// Whether a line touches the ground or any of the blocks.
pub fn touches_anything(blocks: [Block], a: Vector, b: Vector) -> Bool {
  min(a.y, b.y) <= 0.0 or blocks.any(block => touches(block, a, b))
}
