// One umbrella's whole life, which is worked out as soon as it's launched.
import ./descent { is_held_up, shaft_gets_clear }
import ./geometry { Block, Pose, Vector }
import ./ground { is_clear }
import ./launch { Climb, Launch, reaches_top }
import ./shape

// The children leave along ribs that are this far to each side of the shaft.
const rib_angle = 42.0

// A child is flung at this share of the speed that its parent was launched at.
const first_fling = 0.62
const later_fling = 0.72

pub type Side = left | right

// Whose child an umbrella is, by the parent's position in the family.
pub data Birth { parent: Size, side: Side, tick: Size }

pub type State = packed | furled | open | struck

pub type Umbrella {
  pub readonly generation: Int,
  // The thrown umbrella has none.
  pub readonly birth: Birth?,
  pub readonly launch: Launch,
  pub readonly climb: Climb,
  descent: List<Pose>,
}
  claim @descent.size > 0
  // It comes down from just where its furled flight ended.
  claim identical(@descent[0], @launch.pose_at(@climb.ticks))

// From its launch until it's at rest, its hub touches nothing.
spec fn Umbrella.hub_stays_clear(self, blocks: [Block]) -> Bool {
  every tick in @launch_tick()..@rest_tick() {
    is_clear(@pose_at(tick).hub, @pose_at(tick + 1).hub, blocks)
  }
}

// From its launch until it opens, no part of it between its tip and its handle is in anything.
spec fn Umbrella.opens_untouched(self, blocks: [Block]) -> Bool {
  every tick in @launch_tick()..=@fate_tick() {
    pose = @pose_at(tick)
    is_clear(pose.hub, pose.place(shape.tip_offset(@width())), blocks)
      and is_clear(pose.hub, pose.place(shape.handle_offset(@width())), blocks)
  }
}

// Once it's open, every move that it makes leaves its shaft clear.
spec fn Umbrella.shaft_stays_clear(self, blocks: [Block]) -> Bool {
  every tick in @fate_tick()..@rest_tick() {
    shaft_gets_clear(@pose_at(tick), @pose_at(tick + 1), @width(), blocks)
  }
}

spec fn Umbrella.ends_held_up(self, blocks: [Block]) -> Bool {
  is_held_up(@rest_pose(), @descent.size, @width(), blocks)
}

// All that's proved of one umbrella's flight. The last part says which wind it came down in.
pub spec fn Umbrella.flew_in(self, wind: F64, blocks: [Block]) -> Bool {
  opaque

  @climb.opens == reaches_top(@launch, @width(), blocks)
    and @hub_stays_clear(blocks)
    and if @climb.opens {
      @launch.top_tick() == some(@climb.ticks)
        and @opens_untouched(blocks)
        and @shaft_stays_clear(blocks)
        and @ends_held_up(blocks)
        and identical(@descent, descent.drift(@descent[0], @launch, @width(), wind, blocks))
    } else {
      not @launch.is_clear_after(@climb.ticks, @width(), blocks)
        and identical(@descent, descent.tumble(@descent[0], @launch, blocks))
    }
}

pub fn Umbrella.new(
  generation: Int,
  birth: Birth?,
  launch: Launch,
  wind: F64,
  blocks: [Block],
) -> Umbrella {
  claim result.generation == generation and result.birth == birth
  claim identical(result.launch, launch)
  claim result.flew_in(wind, blocks)

  width = shape.width_of(generation)
  climb = launch.climb(width, blocks)
  pose = launch.pose_at(climb.ticks)
  poses = if climb.opens {
    descent.drift(pose, launch, width, wind, blocks)
  } else {
    descent.tumble(pose, launch, blocks)
  }

  umbrella = Umbrella { generation, birth, launch, climb, descent: poses }

  // Its poses are the launch's up to its fate, and the descent's from then on.
  prove every tick in umbrella.launch_tick()..=umbrella.fate_tick() {
    identical(umbrella.pose_at(tick), launch.pose_at(tick - umbrella.launch_tick()))
  }

  // So each step is either one that the climb checked, or one that the descent did.
  prove every tick in umbrella.launch_tick()..umbrella.fate_tick() {
    launch.is_clear_after(tick - umbrella.launch_tick(), width, blocks)
      and is_clear(umbrella.pose_at(tick).hub, umbrella.pose_at(tick + 1).hub, blocks)
  }

  umbrella
}

pub fn Umbrella.width(self) -> F64 { shape.width_of(@generation) }

pub fn Umbrella.launch_tick(self) -> Size { @birth?.tick else 0 }

// The tick at which it opens or strikes something.
pub fn Umbrella.fate_tick(self) -> Int { Int(@launch_tick()) + @climb.ticks }

pub fn Umbrella.rest_tick(self) -> Int { @fate_tick() + @descent.size - 1 }

pub fn Umbrella.rest_pose(self) -> Pose { @descent[@descent.size - 1] }

// Where it touched the ground or a prop, if it stayed shut. The blocks are those that it flew
// among.
pub fn Umbrella.touch(self, blocks: [Block]) -> Vector? {
  if @climb.opens { none } else { @launch.touch_after(@climb.ticks, @width(), blocks) }
}

pub fn Umbrella.state_at(self, tick: Int) -> State {
  if tick < @launch_tick() { return :packed }
  if tick < @fate_tick() { return :furled }
  if @climb.opens { :open } else { :struck }
}

// An umbrella that's open stays open, so it can't open twice. One that's struck never opens.
pub proof fn opens_at_most_once(umbrella: Umbrella, earlier: Int, later: Int) {
  require earlier <= later
  claim if umbrella.state_at(earlier) == :open { umbrella.state_at(later) == :open }
  claim if umbrella.state_at(earlier) == :struck { umbrella.state_at(later) == :struck }
}

pub fn Umbrella.pose_at(self, tick: Int) -> Pose {
  if tick < @fate_tick() { return @launch.pose_at(max(0, tick - @launch_tick())) }
  @descent[min(tick, @rest_tick()) - @fate_tick()]
}

// Once it's at rest, it's played back in the pose that its shelter is worked out from.
pub proof fn stays_at_rest(umbrella: Umbrella, tick: Int) {
  require tick >= umbrella.rest_tick()
  claim identical(umbrella.pose_at(tick), umbrella.rest_pose())
  claim (umbrella.state_at(tick) == :open) == umbrella.climb.opens
}

// How an umbrella that opens in this pose flings the child on one side.
pub fn fling(parent: Launch, generation: Int, opened: Pose, side: Side) -> Launch {
  tilt = opened.tilt + if side == :left { -rib_angle } else { rib_angle }
  speed = parent.velocity.length() * if generation == 1 { first_fling } else { later_fling }
  Launch { from: opened.hub, velocity: Vector { y: speed }.turned(tilt), tilt, spin: parent.spin }
}
