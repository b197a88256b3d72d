import ./jobs { Job }
import ./model
import ./samples

const site = Site {
  path: Span { from: 500, to: 1300 },
  props: [:truck, :barrow(700.0), :lamp(1200.0, 600.0)],
  wind: 30.0,
  slant: 0.4,
  generations: 3,
}

test "a throw that never opens scores nothing" {
  outcome = Outcome(
    Site { ..site, props: [:post(300.0, 900.0)] },
    Throw { angle: 45, strength: 70, spin: 0 },
  )
  expect outcome.dry_length == 0 and outcome.percent() == 0
  expect outcome.tally() == Tally { cast: 0, off_path: 0, doubled: 0 }
}

// The score comes from the edges of each canopy, and this follows single drops instead.
test "the dry length is where drops don't reach the ground" (throw: Throw) {
  outcome = Outcome(site, throw)
  canopies = outcome.family.members.map(member => rain.canopy(member))
  var stopped = 0
  for at in 500..1300 {
    if rain.drop_end(F64(at) + 0.5, site.slant, canopies).y > 0.0 { stopped += 1 }
  }

  expect outcome.dry_length == stopped
  expect outcome.tally().off_path >= 0 and outcome.tally().doubled >= 0
}

// Follows a drop to the middle of each centimeter of the path, both in the model and as the page
// draws it, and expects it to be stopped just where the score says that the path is dry.
fn expect_drops_to_agree(place: Site, throw: Throw) {
  outcome = Outcome(place, throw)
  opened = outcome.family.members.filter(member => member.climb.opens)
  cloths = opened.map(member => model.cloth(member.rest_pose(), member.generation))
  canopies = outcome.family.members.map(member => rain.canopy(member))
  dry = outcome.dry_stretches()
  var stopped = 0
  for at in place.path.from..place.path.to {
    is_stopped = model.stops_drop(cloths, F64(at) + 0.5, place.slant)
    expect dry.any(stretch => stretch.from <= at < stretch.to) == is_stopped
    expect (rain.drop_end(F64(at) + 0.5, place.slant, canopies).y > 0.0) == is_stopped
    if is_stopped { stopped += 1 }
  }

  expect outcome.dry_length == stopped
}

test "on every job, the dry centimeters are those that no drop reaches" (job: Job, throw: Throw) {
  expect_drops_to_agree(job.site(), throw)
}

test "on any allowed site, the dry centimeters are those that no drop reaches" (
  seed: u32,
  throw: Throw,
) {
  expect_drops_to_agree(samples.layout_from(seed).site(), throw)
}

// A generated throw often misses the path, and these cover most of it with a large family.
test "drops agree with the score of the foreman's throws" {
  for job in Job.all { expect_drops_to_agree(job.site(), job.foreman_throw) }
}

test "drops agree with the score of an umbrella that slides down a lamp on its side" {
  (place, throw) = (Job.avenue.site(), Throw { angle: 51, strength: 60, spin: -120 })
  first = Outcome(place, throw).family.members[0]
  expect first.climb.opens and first.rest_pose().tilt < -90.0 and first.rest_pose().hub.y < 90.0
  expect_drops_to_agree(place, throw)
}
