// Slow, plain geometry for the tests to judge by. It calls none of the rules' own functions, so
// that one slip can't change both.
import ./geometry { Block, Pose, Vector }

// The shares of the way from `from` to `to` at which a coordinate enters and leaves a range.
fn shares_within(from: F64, to: F64, low: F64, high: F64) -> (F64, F64)? {
  if from == to {
    return if low <= from <= high { some((0.0, 1.0)) } else { none }
  }

  (at_low, at_high) = ((low - from) / (to - from), (high - from) / (to - from))
  (min(at_low, at_high), max(at_low, at_high))
}

// A line touches a block if it's between the sides while it's between the bottom and the top.
pub fn touches(block: Block, a: Vector, b: Vector) -> Bool {
  across = shares_within(a.x, b.x, block.left, block.right) else return false
  up = shares_within(a.y, b.y, block.bottom, block.top) else return false
  max(0.0, max(across.0, up.0)) <= min(1.0, min(across.1, up.1))
}

// Whether a line touches the ground or any of the blocks.
pub fn touches_anything(blocks: [Block], a: Vector, b: Vector) -> Bool {
  min(a.y, b.y) <= 0.0 or blocks.any(block => touches(block, a, b))
}

// How far a line could fall before it touched the ground or the top of a block.
pub fn room_below(blocks: [Block], a: Vector, b: Vector) -> F64 {
  var room = min(a.y, b.y)
  for block in blocks {
    (enters, leaves) = shares_within(a.x, b.x, block.left, block.right) else continue
    (first, last) = (max(0.0, enters), min(1.0, leaves))
    lowest = min(a.y + (b.y - a.y) * first, a.y + (b.y - a.y) * last)
    if first <= last and lowest >= block.top { room = min(room, lowest - block.top) }
  }

  room
}

// Whether a point is on the ground or the outline of a block, to within a tenth of a millimeter.
pub fn is_on_a_surface(blocks: [Block], at: Vector) -> Bool {
  at.y.abs() <= 0.01 or blocks.any(block => {
    outside =
      max(max(block.left - at.x, at.x - block.right), max(block.bottom - at.y, at.y - block.top))
    outside.abs() <= 0.01
  })
}

// How far a point is from the line between a shut umbrella's handle and its tip.
pub fn distance_from_shaft(pose: Pose, generation: Int, at: Vector) -> F64 {
  (a, b) = (handle(pose, generation), tip(pose, generation))
  (x, y) = (b.x - a.x, b.y - a.y)
  share = (((at.x - a.x) * x + (at.y - a.y) * y) / (x * x + y * y)).clamp(0.0, 1.0)
  (a.x + x * share - at.x).hypot(a.y + y * share - at.y)
}

const widths = [170.0, 134.0, 104.0, 80.0, 60.0]

// The point that's so far to the right of the shaft and so far up it, in canopy widths.
fn point_of(pose: Pose, generation: Int, right: F64, up: F64) -> Vector {
  distance = widths[generation - 1] * right.hypot(up)
  bearing = right.atan2(up) + pose.tilt.to_radians()
  Vector { x: pose.hub.x + distance * bearing.sin(), y: pose.hub.y + distance * bearing.cos() }
}

pub fn handle(pose: Pose, generation: Int) -> Vector { point_of(pose, generation, 0.0, -0.6) }

pub fn tip(pose: Pose, generation: Int) -> Vector { point_of(pose, generation, 0.0, 0.42) }

// Whether a shut umbrella touches anything as it goes from one pose to another. Its tip, hub and
// handle at both poses are the corners of the area that it sweeps, and no prop fits inside that.
pub fn strikes(blocks: [Block], from: Pose, to: Pose, generation: Int) -> Bool {
  lines = [
    (tip(from, generation), handle(from, generation)),
    (tip(to, generation), handle(to, generation)),
    (tip(from, generation), tip(to, generation)),
    (from.hub, to.hub),
    (handle(from, generation), handle(to, generation)),
  ]

  lines.any(((a, b)) => touches_anything(blocks, a, b))
}

// Whether a shaft goes more than a centimeter into a block as it swings from one pose to another.
pub fn swings_into(blocks: [Block], from: Pose, to: Pose, generation: Int) -> Bool {
  for eighths in 1..8 {
    share = F64(eighths) / 8.0
    hub = from.hub + (to.hub - from.hub) * share
    end = handle(Pose { hub, tilt: from.tilt + (to.tilt - from.tilt) * share }, generation)
    for block in blocks {
      (left, right) = (block.left + 1.0, block.right - 1.0)
      core = Block { left, right, bottom: block.bottom + 1.0, top: block.top - 1.0 }
      if touches(core, hub, end) { return true }
    }
  }

  false
}

// The cloth is half an ellipse, in 18 straight panels.
pub fn cloth(pose: Pose, generation: Int) -> List<Vector> {
  List.filled_by(19, i => {
    radians = F64(10 * i - 90).to_radians()
    point_of(pose, generation, 0.5 * radians.sin(), 0.36 * radians.cos())
  })
}

fn is_left_turn(a: Vector, b: Vector, c: Vector) -> Bool {
  (b.x - a.x) * (c.y - a.y) > (b.y - a.y) * (c.x - a.x)
}

// Whether the drop that's bound for `x` meets any cloth between the clouds and the ground.
pub fn stops_drop(cloths: [List<Vector>], x: F64, slant: F64) -> Bool {
  (cloud, ground) = (Vector { x: x - 5000.0 * slant, y: 5000.0 }, Vector { x })
  for points in cloths {
    for i in 1..points.size {
      (a, b) = (points[i - 1], points[i])
      if is_left_turn(cloud, ground, a) != is_left_turn(cloud, ground, b)
          and is_left_turn(a, b, cloud) != is_left_turn(a, b, ground) {
        return true
      }
    }
  }

  false
}
