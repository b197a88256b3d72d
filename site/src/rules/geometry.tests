import random
import ./model

const block = Block { left: 10.0, right: 20.0, top: 30.0 }

fn at(x: F64, y: F64) -> Vector { Vector { x, y } }

test "a quarter turn takes up to the right" {
  expect (at(0.0, 5.0).turned(90.0) - at(5.0, 0.0)).length() < 0.000001
}

test "a line crosses a block even when both of its ends are outside" {
  expect block.is_crossed_by(at(0.0, 5.0), at(40.0, 25.0))
  expect block.is_crossed_by(at(15.0, 5.0), at(15.0, 5.0))
}

test "a line misses a block if it stops short, goes over, or passes by a corner" {
  expect not block.is_crossed_by(at(0.0, 5.0), at(9.0, 5.0))
  expect not block.is_crossed_by(at(0.0, 31.0), at(40.0, 31.0))
  expect not block.is_crossed_by(at(0.0, 21.0), at(15.0, 36.0))
  expect block.is_crossed_by(at(0.0, 19.0), at(15.0, 34.0))
}

// A line between points of this grid meets a grid line only at a whole sixtieth of its length, so
// trying those points in whole numbers is exact, even for a line that just grazes a corner.
test "on a small grid, a line crosses a block just when one of its points is in it" {
  (left, right, bottom, top) = each((2, 4, 1, 5), (1, 5, 3, 4), (3, 3, 0, 4), (2, 2, 3, 3))
  small = Block { left: F64(left), right: F64(right), bottom: F64(bottom), top: F64(top) }
  for from in 0..49 {
    for to in 0..49 {
      (ax, ay, bx, by) = (from % 7, from / 7, to % 7, to / 7)
      var is_inside = false
      for step in 0..=60 {
        (x, y) = (60 * ax + (bx - ax) * step, 60 * ay + (by - ay) * step)
        if 60 * left <= x <= 60 * right and 60 * bottom <= y <= 60 * top { is_inside = true }
      }

      (a, b) = (at(F64(ax), F64(ay)), at(F64(bx), F64(by)))
      expect small.is_crossed_by(a, b) == is_inside
      expect model.touches(small, a, b) == is_inside
    }
  }
}

test "a line of any length crosses a block just when the model says that it touches" (seed: u32) {
  var rng = random.new(seed)
  for _ in 0..200 {
    (left, bottom) = (1700.0 * rng.float(), 600.0 * rng.float())
    (width, height) = (200.0 * rng.float(), 200.0 * rng.float())
    prop = Block { left, right: left + width, bottom, top: bottom + height }
    a = at(left + width * (2.0 * rng.float() - 0.5), bottom + height * (2.0 * rng.float() - 0.5))
    b = a + at(rng.float() - 0.5, rng.float() - 0.5) * 10.0.powi(rng.between(-4, 3))
    expect prop.is_crossed_by(a, b) == model.touches(prop, a, b)
  }
}
