// What each umbrella may touch, and what holds it up, on the jobs and on makers' sites, judged by
// the model.
import ./family { Family }
import ./ground { Site }
import ./jobs { Job }
import ./layout { Piece, Plan, lamp, post, sign }
import ./model
import ./samples
import ./throw { Throw }

fn is_shaft_in_something(member: Umbrella, tick: Int, blocks: [Block]) -> Bool {
  pose = member.pose_at(tick)
  model.touches_anything(blocks, pose.hub, model.handle(pose, member.generation))
}

fn cloth_height(member: Umbrella, tick: Int) -> F64 {
  heights = model.cloth(member.pose_at(tick), member.generation).map(point => point.y)
  heights.min() else panic("a cloth has points")
}

fn expect_a_sound_drift(member: Umbrella, blocks: [Block]) {
  for tick in member.fate_tick()..=member.rest_tick() {
    expect not is_shaft_in_something(member, tick, blocks)
    expect cloth_height(member, tick) > 0.0
  }

  // It's within a tick's fall of what holds it, at 200 cm a second.
  rest = member.rest_pose()
  room = model.room_below(blocks, rest.hub, model.handle(rest, member.generation))
  expect min(room, cloth_height(member, member.rest_tick())) <= 200.0 / 60.0
}

// It falls from a standstill where it struck, and stops within a tick of what's under its hub.
fn expect_a_sound_tumble(member: Umbrella, blocks: [Block]) {
  hub = member.rest_pose().hub
  seconds = F64(member.rest_tick() - member.fate_tick() + 2) / 60.0
  room = model.room_below(blocks, hub, hub)
  expect room <= 600.0 * seconds / 60.0 + 0.000001 and room < 16.0
}

fn expect_sound_flights(site: Site, throw: Throw) {
  blocks = site.blocks()
  for member in Family(site, throw).members {
    for tick in member.launch_tick()..member.rest_tick() {
      (here, next) = (member.pose_at(tick).hub, member.pose_at(tick + 1).hub)
      expect not model.touches_anything(blocks, here, next)
    }

    if member.climb.opens {
      expect_a_sound_drift(member, blocks)
    } else {
      expect_a_sound_tumble(member, blocks)
    }
  }
}

test "each umbrella keeps out of the props, and comes to rest on something" (
  job: Job,
  throw: Throw,
) {
  expect_sound_flights(job.site(), throw)
}

test "umbrellas that graze a lamp, land on a rim or cover the path keep out of the props, and rest" {
  expect_sound_flights(Job.avenue.site(), Throw { angle: 16, strength: 81, spin: -102 })
  expect_sound_flights(Job.lamp.site(), Throw { angle: 22, strength: 62, spin: -75 })
  expect_sound_flights(Job.detour.site(), Throw { angle: 36, strength: 89, spin: 114 })
  expect_sound_flights(Job.avenue.site(), Throw { angle: 51, strength: 60, spin: -120 })
  for job in Job.all { expect_sound_flights(job.site(), job.foreman_throw) }
}

// The place where it touched is on something, and no further from it than its ends go in a tick.
fn expect_a_true_touch(member: Umbrella, blocks: [Block]) {
  expect (member.touch(blocks) is none) == member.climb.opens
  at = member.touch(blocks) else return
  (ticks, generation) = (member.climb.ticks, member.generation)
  (from, to) = (member.launch.pose_at(ticks), member.launch.pose_at(ticks + 1))
  reach = max(
    (model.tip(to, generation) - model.tip(from, generation)).length(),
    (model.handle(to, generation) - model.handle(from, generation)).length(),
  )

  expect model.is_on_a_surface(blocks, at)
  expect model.distance_from_shaft(from, generation, at) <= reach + 0.01
}

// Each flies on until the first step in which any part of it touches something, and opens only if
// it gets to its top before that.
fn expect_fair_strikes(site: Site, throw: Throw) {
  blocks = site.blocks()
  for member in Family(site, throw).members {
    for tick in 0..=member.climb.ticks {
      (from, to) = (member.launch.pose_at(tick), member.launch.pose_at(tick + 1))
      is_struck = model.strikes(blocks, from, to, member.generation)
      if tick < member.climb.ticks {
        expect not is_struck
      } else if not member.climb.opens {
        expect is_struck
      }
    }

    expect_a_true_touch(member, blocks)
  }
}

test "a shut umbrella is stopped just when any part of it touches something" (
  job: Job,
  throw: Throw,
) {
  expect_fair_strikes(job.site(), throw)
}

// A generated throw seldom comes close to a prop.
test "in a fan of throws at the tallest props, a shut umbrella is stopped just when it touches" {
  job = each(Job.lamp, :seaside, :detour, :avenue, :mile)
  for angle in 15..70 by 4 {
    for strength in 60..=100 by 10 {
      for spin in [-45, 10] {
        expect_fair_strikes(job.site(), Throw.nearest(angle, strength, spin))
      }
    }
  }
}

test "an umbrella that slides off a lamp on its side doesn't swing its handle through the pole" {
  blocks = Job.avenue.site().blocks()
  first = Family(Job.avenue.site(), Throw { angle: 53, strength: 62, spin: -120 }).members[0]
  expect first.climb.opens
  for tick in first.fate_tick()..first.rest_tick() {
    (from, to) = (first.pose_at(tick), first.pose_at(tick + 1))
    halfway = Pose { hub: (from.hub + to.hub) / 2.0, tilt: (from.tilt + to.tilt) / 2.0 }
    expect not model.touches_anything(blocks, halfway.hub, model.handle(halfway, 1))
  }
}

fn expect_the_rules_to_hold(site: Site, throw: Throw) {
  expect_sound_flights(site, throw)
  expect_fair_strikes(site, throw)
  expect Family(site, throw).rest_tick() < 20 * 60
}

test "in a thicket or a cage of lamps, in the strongest winds, umbrellas strike and rest fairly" {
  thicket: List<Piece> = [lamp(400, 250), post(420, 650), sign(500, 650)]
  cage = List.filled_by(8, i => lamp(500 + 120 * i, 650 - 30 * (i % 2)))
  plan = Plan {
    from: 400,
    to: 1650,
    pieces: each(thicket, cage),
    wind: each(-100, 100),
    slant: 75,
    generations: 5,
  }

  site = samples.allowed(plan).site()
  for angle in [10, 30, 55, 70, 85] {
    for strength in [20, 70, 100] {
      for spin in [-120, 0, 40] {
        expect_the_rules_to_hold(site, Throw.nearest(angle, strength, spin))
      }
    }
  }
}

test "on any allowed site, umbrellas strike fairly, keep out of the props and soon rest" (
  seed: u32,
  throw: Throw,
) {
  expect_the_rules_to_hold(samples.layout_from(seed).site(), throw)
}
