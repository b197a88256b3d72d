// How an umbrella comes down: drifting if it opened, and tumbling if it struck something. Each
// function returns a pose for every tick, from the one that it's given to the one where it rests.
import ./geometry { Block, Pose, Vector }
import ./ground { is_clear }
import ./launch { Launch, gravity, ticks_per_second }
import ./shape

const fall_speed = 200.0

// The air takes about this long to soak up the speed and the tilt that an umbrella opened with.
const braking_seconds = 0.2
const settling_seconds = 0.55

// Spin leaves a lasting lean, which can tip a canopy into the rain.
const lean_per_spin = 0.3
const steepest_lean = 24.0

// In degrees a tick. One that has been sliding is behind in its sway, and catches up at this rate.
const fastest_turn = 15.0

spec fn handle_of(pose: Pose, width: F64) -> Vector { pose.place(shape.handle_offset(width)) }

// Neither end of the shaft touches anything on the way, and nor does any of it when it gets there.
pub spec fn shaft_gets_clear(from: Pose, to: Pose, width: F64, blocks: [Block]) -> Bool {
  is_clear(from.hub, to.hub, blocks)
    and is_clear(handle_of(from, width), handle_of(to, width), blocks)
    and is_clear(to.hub, handle_of(to, width), blocks)
}

// A handle swings in an arc, but it's the straight line between two ticks that's checked. In a turn
// of 15°, the longest shaft's arc is less than a centimeter from that line.
pub spec fn is_gentle_turn(from: F64, to: F64) -> Bool {
  not (to < from - 15.0 or to > from + 15.0)
}

// If it fell straight down in this tick after opening, its shaft would touch something or its cloth
// would touch the ground. The prover can't follow `exp`, so the length of that fall is only tested.
pub spec fn is_held_up(pose: Pose, tick: Int, width: F64, blocks: [Block]) -> Bool {
  fall = drift_velocity(F64(tick) / ticks_per_second, 0.0, 0.0).y / ticks_per_second
  lower = Pose { ..pose, hub: pose.hub + Vector { y: fall } }
  not shaft_gets_clear(pose, lower, width, blocks) or not is_cloth_above_ground(lower, width)
}

pub fn drift(opened: Pose, launch: Launch, width: F64, wind: F64, blocks: [Block]) -> List<Pose> {
  claim result.size > 0 and identical(result[0], opened)
  claim every i in 1..result.size { shaft_gets_clear(result[i - 1], result[i], width, blocks) }
  claim every i in 1..result.size { is_gentle_turn(result[i - 1].tilt, result[i].tilt) }
  claim is_held_up(result[result.size - 1], result.size, width, blocks)

  lean = (launch.spin * lean_per_spin).clamp(-steepest_lean, steepest_lean)
  var poses: List<Pose> = [opened], pose = opened
  loop {
    invariant poses.size > 0
      and identical(poses[0], opened)
      and identical(poses[poses.size - 1], pose)

    invariant every i in 1..poses.size { is_gentle_turn(poses[i - 1].tilt, poses[i].tilt) }

    seconds = F64(poses.size) / ticks_per_second
    step = drift_velocity(seconds, launch.velocity.x, wind) / ticks_per_second
    tilt = turn_toward(pose.tilt, swaying_tilt(seconds, opened.tilt, lean, width))
    blown = Pose { hub: pose.hub + step, tilt }
    slid = Pose { ..pose, hub: pose.hub + Vector { y: step.y } }
    if can_move(pose, blown, width, blocks) {
      pose = blown
    } else if can_move(pose, slid, width, blocks) {
      // It's been blown against the side of something, and slides down it.
      pose = slid
    } else {
      return poses
    }

    poses.push(pose)
  }
}

fn drift_velocity(seconds: F64, opening_speed: F64, wind: F64) -> Vector {
  momentum = (-seconds / braking_seconds).exp()
  Vector { x: opening_speed * momentum + wind * (1.0 - momentum), y: fall_speed * (momentum - 1.0) }
}

// It swings like a pendulum about its lean, and a smaller one swings faster.
fn swaying_tilt(seconds: F64, opening_tilt: F64, lean: F64, width: F64) -> F64 {
  phase = seconds * 40.0 / width.sqrt()
  righting = (opening_tilt - lean) * (-seconds / settling_seconds).exp() * phase.cos()
  lean + righting + 9.0 * (-seconds / 4.0).exp() * phase.sin()
}

fn turn_toward(tilt: F64, goal: F64) -> F64 {
  claim is_gentle_turn(tilt, result)

  if goal < tilt - fastest_turn { return tilt - fastest_turn }
  if goal > tilt + fastest_turn { return tilt + fastest_turn }
  goal
}

// Only the shaft meets props, since the cloth folds round a post.
fn can_move(from: Pose, to: Pose, width: F64, blocks: [Block]) -> Bool {
  handle = shape.handle_offset(width)
  is_clear(to.hub, to.place(handle), blocks)
    and is_clear(from.hub, to.hub, blocks)
    and is_clear(from.place(handle), to.place(handle), blocks)
    and is_cloth_above_ground(to, width)
}

// One that comes down on its side lands on its rim. No cloth is more than half a width from the
// hub, so it's seldom necessary to look at the outline.
fn is_cloth_above_ground(pose: Pose, width: F64) -> Bool {
  pose.hub.y > width / 2.0 or shape.canopy_offsets(width).all(offset => pose.place(offset).y > 0.0)
}

// It bounces back from what it hit, and turns over as it falls until it's lying flat.
pub fn tumble(struck: Pose, launch: Launch, blocks: [Block]) -> List<Pose> {
  claim result.size > 0 and identical(result[0], struck)
  claim every i in 1..result.size { is_clear(result[i - 1].hub, result[i].hub, blocks) }

  flat = if struck.tilt < 0.0 { -90.0 } else { 90.0 }
  var poses: List<Pose> = [struck], pose = struck
  var velocity = Vector { x: launch.velocity.x * -0.15 }
  loop {
    invariant poses.size > 0
      and identical(poses[0], struck)
      and identical(poses[poses.size - 1], pose)

    velocity.y -= gravity / ticks_per_second
    hub = pose.hub + velocity / ticks_per_second
    if not is_clear(pose.hub, hub, blocks) {
      if velocity.x == 0.0 { return poses }
      velocity.x = 0.0
      continue
    }

    pose = Pose { hub, tilt: pose.tilt + (flat - pose.tilt) * 0.07 }
    poses.push(pose)
  }
}
