const site = Site {
  path: Span { from: 500, to: 1300 },
  props: [:truck, :barrow(700.0), :lamp(1200.0, 600.0)],
  wind: 30.0,
  slant: 0.4,
  generations: 3,
}

test "a throw that never opens scores nothing" {
  outcome = Outcome(
    Site { ..site, props: [:post(300.0, 900.0)] },
    Throw { angle: 45, strength: 70, spin: 0 },
  )
  expect outcome.dry_length == 0 and outcome.percent() == 0
  expect outcome.tally() == Tally { cast: 0, off_path: 0, doubled: 0 }
}

// The score comes from the edges of each canopy, and this follows single drops instead.
test "the dry length is where drops don't reach the ground" (throw: Throw) {
  outcome = Outcome(site, throw)
  canopies = outcome.family.members.map(member => rain.canopy(member))
  var stopped = 0
  for at in 500..1300 {
    if rain.drop_end(F64(at) + 0.5, site.slant, canopies).y > 0.0 { stopped += 1 }
  }

  expect outcome.dry_length == stopped
  expect outcome.tally().off_path >= 0 and outcome.tally().doubled >= 0
}
