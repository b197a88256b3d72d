// This climbs for a second, and opens at (400, 400). With a width of 0, it's just its hub.
const lob = Launch {
  from: Vector { x: 100.0, y: 100.0 },
  velocity: Vector { x: 300.0, y: 600.0 },
  tilt: 40.0,
  spin: 25.0,
}

test "in the clear an umbrella opens at the top, leaning by its spin alone" {
  expect lob.climb(0.0, []) == Climb { ticks: 60, opens: true }
  expect lob.pose_at(60) == Pose { hub: Vector { x: 400.0, y: 400.0 }, tilt: 25.0 }
}

test "an umbrella opens at the highest point that its speed can reach" (speed: u8) {
  upward = 1.0 + 4.0 * F64(speed)
  launch = Launch { ..lob, velocity: Vector { x: 50.0, y: upward } }
  top = launch.pose_at(launch.climb(0.0, []).ticks).hub
  expect top.y.is_near(100.0 + upward * upward / 1200.0, 0.000001)
}

test "a post, however thin, stops an umbrella that doesn't pass over it" {
  expect lob.climb(0.0, [Block { left: 252.0, right: 252.1, top: 330.0 }])
    == Climb { ticks: 30, opens: false }
  expect lob.climb(0.0, [Block { left: 252.0, right: 252.1, top: 320.0 }]).opens
}

test "a post beyond the top doesn't keep an umbrella from opening" {
  expect lob.climb(0.0, [Block { left: 401.0, right: 420.0, top: 900.0 }]).opens
}

test "an umbrella that's 100 wide needs 60 below its hub and 42 above" {
  upright = Launch { ..lob, tilt: 0.0, spin: 0.0 }
  expect upright.climb(100.0, [Block { left: 390.0, right: 395.0, top: 339.0 }]).opens
  expect not upright.climb(100.0, [Block { left: 390.0, right: 395.0, top: 341.0 }]).opens

  beam = Block { left: 390.0, right: 395.0, bottom: 443.0, top: 500.0 }
  expect upright.climb(100.0, [beam]).opens
  expect not upright.climb(100.0, [Block { ..beam, bottom: 441.0 }]).opens
}

test "an umbrella that's released across a prop has struck it, even if it's heading away" {
  rail = Block { left: 80.0, right: 81.0, bottom: 76.5, top: 77.5 }
  expect lob.climb(100.0, [rail]) == Climb { ticks: 0, opens: false }
}

test "an umbrella that's flung level or downward dives into the ground" {
  level = Launch { ..lob, velocity: Vector { x: 300.0 } }
  expect level.climb(0.0, []) == Climb { ticks: 34, opens: false }
  expect not Launch { ..lob, velocity: Vector { y: -200.0 } }.climb(0.0, []).opens
}
