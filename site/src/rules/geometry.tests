const block = Block { left: 10.0, right: 20.0, top: 30.0 }

fn at(x: F64, y: F64) -> Vector { Vector { x, y } }

test "a quarter turn takes up to the right" {
  expect (at(0.0, 5.0).turned(90.0) - at(5.0, 0.0)).length() < 0.000001
}

test "a line crosses a block even when both of its ends are outside" {
  expect block.is_crossed_by(at(0.0, 5.0), at(40.0, 25.0))
  expect block.is_crossed_by(at(15.0, 5.0), at(15.0, 5.0))
}

test "a line misses a block if it stops short, goes over, or passes by a corner" {
  expect not block.is_crossed_by(at(0.0, 5.0), at(9.0, 5.0))
  expect not block.is_crossed_by(at(0.0, 31.0), at(40.0, 31.0))
  expect not block.is_crossed_by(at(0.0, 21.0), at(15.0, 36.0))
  expect block.is_crossed_by(at(0.0, 19.0), at(15.0, 34.0))
}
