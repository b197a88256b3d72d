// A furled umbrella's flight, from when it's thrown or flung until it opens or strikes something.
import ./geometry { Block, Pose, Vector }
import ./ground { is_clear }

pub const ticks_per_second = 60.0

// This is weaker than the real thing, which gives the eye time to follow a family.
pub const gravity = 600.0

// The spin is in degrees a second, clockwise.
pub data Launch { from: Vector, velocity: Vector, tilt: F64 = 0.0, spin: F64 = 0.0 }

pub fn Launch.is_upward(self) -> Bool { @velocity.y > 0.0 }

fn Launch.seconds_to_top(self) -> F64 { @velocity.y / gravity }

// The tick at which it reaches the top of its flight. One that's flung downward has no top to
// reach, and dives until it strikes something.
pub fn Launch.top_tick(self) -> Size? {
  claim (result is not none) == (@velocity.y > 0.0)

  if not @is_upward() { return none }
  (@seconds_to_top() * ticks_per_second).ceil().to_int_clamped(1, 1_000_000)
}

// Where it is after so many ticks, if nothing is in its way.
pub fn Launch.pose_at(self, tick: Int) -> Pose {
  var seconds = F64(tick) / ticks_per_second, tilt = @tilt
  if @is_upward() {
    // The last tick is cut short, so that it ends exactly at the top.
    seconds = min(seconds, @seconds_to_top())

    // It rights itself like a shuttlecock as it climbs, so its lean at the top is all from spin.
    tilt *= 1.0 - seconds / @seconds_to_top()
  }

  fall = Vector { y: gravity * seconds * seconds / 2.0 }
  Pose { hub: @from + @velocity * seconds - fall, tilt: tilt + @spin * seconds }
}

// Whether it gets from this tick to the next without touching anything.
pub fn Launch.is_clear_after(self, tick: Size, blocks: [Block]) -> Bool {
  claim result == is_clear(@pose_at(tick).hub, @pose_at(tick + 1).hub, blocks)

  is_clear(@pose_at(tick).hub, @pose_at(tick + 1).hub, blocks)
}

pub spec fn reaches_top(launch: Launch, blocks: [Block]) -> Bool {
  top = launch.top_tick() else return false
  every tick in 0..top { launch.is_clear_after(tick, blocks) }
}

// How a furled flight ends, and how many ticks it took.
pub data Climb { ticks: Size, opens: Bool }

pub fn Launch.climb(self, blocks: [Block]) -> Climb {
  claim result.opens == reaches_top(self, blocks)
  claim if result.opens { @top_tick() == some(result.ticks) }
  claim if not result.opens { not @is_clear_after(result.ticks, blocks) }
  claim every tick in 0..result.ticks { @is_clear_after(tick, blocks) }

  top = @top_tick()
  var ticks: Size = 0
  while top != some(ticks) {
    if not @is_clear_after(ticks, blocks) { return Climb { ticks, opens: false } }
    ticks += 1
  }

  Climb { ticks, opens: true }
}
