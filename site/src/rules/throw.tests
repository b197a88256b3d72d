test "aiming at where a throw opens gives that throw back" (throw: Throw) {
  first = throw.launch()
  expect Throw.opening_at(first.pose_at(first.climb(170.0, []).ticks).hub, throw.spin) == throw
}

test "a target that can't be reached gives a throw at the limits" {
  expect Throw.opening_at(hand, 0).strength == 20
  expect Throw.opening_at(Vector { x: 0.0, y: 5000.0 }, 7)
    == Throw { angle: 85, strength: 100, spin: 7 }
  expect Throw.opening_at(Vector { x: 1700.0, y: -50.0 }, 0)
    == Throw { angle: 10, strength: 100, spin: 0 }
}

expect Throw.nearest(99, 0, -500) == Throw { angle: 85, strength: 20, spin: -120 }
