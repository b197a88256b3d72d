// A furled umbrella's flight, from when it's thrown or flung until it opens or strikes something.
import ./geometry { Block, Pose, Vector }
import ./ground { first_touch, is_clear }
import ./shape

pub const ticks_per_second = 60.0

// This is weaker than the real thing, which gives the eye time to follow a family.
pub const gravity = 600.0

// The spin is in degrees a second, clockwise.
pub data Launch { from: Vector, velocity: Vector, tilt: F64 = 0.0, spin: F64 = 0.0 }

pub fn Launch.is_upward(self) -> Bool { @velocity.y > 0.0 }

fn Launch.seconds_to_top(self) -> F64 { @velocity.y / gravity }

// The tick at which it reaches the top of its flight. One that's flung downward has no top to
// reach, and dives until it strikes something.
pub fn Launch.top_tick(self) -> Size? {
  claim (result is not none) == (@velocity.y > 0.0)

  if not @is_upward() { return none }
  (@seconds_to_top() * ticks_per_second).ceil().to_int_clamped(1, 1_000_000)
}

// Where it is after so many ticks, if nothing is in its way.
pub fn Launch.pose_at(self, tick: Int) -> Pose {
  var seconds = F64(tick) / ticks_per_second, tilt = @tilt
  if @is_upward() {
    // The last tick is cut short, so that it ends exactly at the top.
    seconds = min(seconds, @seconds_to_top())

    // It rights itself like a shuttlecock as it climbs, so its lean at the top is all from spin.
    tilt *= 1.0 - seconds / @seconds_to_top()
  }

  fall = Vector { y: gravity * seconds * seconds / 2.0 }
  Pose { hub: @from + @velocity * seconds - fall, tilt: tilt + @spin * seconds }
}

// Whether it gets from this tick to the next without touching anything, anywhere from its tip to
// its handle. The first pose counts too, since a child may be released across a prop.
pub fn Launch.is_clear_after(self, tick: Size, width: F64, blocks: [Block]) -> Bool {
  // The claims on a flight's fate go by this answer, so this says that nothing else can stop it.
  spec here = @pose_at(tick)
  spec next = @pose_at(tick + 1)
  claim result
    == (is_clear(here.hub, next.hub, blocks)
      and every end in [shape.tip_offset(width), shape.handle_offset(width)] {
        is_clear(here.hub, here.place(end), blocks)
          and is_clear(here.place(end), next.place(end), blocks)
          and is_clear(next.hub, next.place(end), blocks)
      })

  (from, to) = (@pose_at(tick), @pose_at(tick + 1))
  is_clear(from.hub, to.hub, blocks)
    and sweeps_clear(from, to, shape.tip_offset(width), blocks)
    and sweeps_clear(from, to, shape.handle_offset(width), blocks)
}

// Whether the part from the hub to this end is clear in both poses, and the end is on its way.
fn sweeps_clear(from: Pose, to: Pose, end: Vector, blocks: [Block]) -> Bool {
  (before, after) = (from.place(end), to.place(end))
  is_clear(from.hub, before, blocks)
    and is_clear(before, after, blocks)
    and is_clear(to.hub, after, blocks)
}

// Where it touches something between this tick and the next, if it does. Each line that's tried
// starts from a point that the ones before it have found to be clear.
pub fn Launch.touch_after(self, tick: Size, width: F64, blocks: [Block]) -> Vector? {
  claim (result is none) == @is_clear_after(tick, width, blocks)

  (from, to) = (@pose_at(tick), @pose_at(tick + 1))
  (tip, handle) = (shape.tip_offset(width), shape.handle_offset(width))
  first_touch(from.hub, from.place(tip), blocks)
    else first_touch(from.hub, from.place(handle), blocks)
    else first_touch(from.place(tip), to.place(tip), blocks)
    else first_touch(from.place(handle), to.place(handle), blocks)
    else first_touch(from.hub, to.hub, blocks)
    else first_touch(to.hub, to.place(tip), blocks)
    else first_touch(to.hub, to.place(handle), blocks)
}

pub spec fn reaches_top(launch: Launch, width: F64, blocks: [Block]) -> Bool {
  top = launch.top_tick() else return false
  every tick in 0..top { launch.is_clear_after(tick, width, blocks) }
}

// How a furled flight ends, and how many ticks it took.
pub data Climb { ticks: Size, opens: Bool }

pub fn Launch.climb(self, width: F64, blocks: [Block]) -> Climb {
  claim result.opens == reaches_top(self, width, blocks)
  claim if result.opens { @top_tick() == some(result.ticks) }
  claim if not result.opens { not @is_clear_after(result.ticks, width, blocks) }
  claim every tick in 0..result.ticks { @is_clear_after(tick, width, blocks) }

  top = @top_tick()
  var ticks: Size = 0
  while top != some(ticks) {
    if not @is_clear_after(ticks, width, blocks) { return Climb { ticks, opens: false } }
    ticks += 1
  }

  Climb { ticks, opens: true }
}
