// The umbrellas, and the trails that they leave.
import ../format { point }
import ../rules/family { Family }
import ../rules/geometry { Block, Pose }
import ../rules/launch { Launch, ticks_per_second }
import ../rules/shape
import ../rules/umbrella { Umbrella }

const opening_ticks = 16.0

// A struck one shows a little more of its cloth, so that it's easier to find.
const knocked_loose = 0.1

pub view FamilyPicture(family: Family, blocks: List<Block>, tick: F64) {
  <g class="family">
    for i, member in family.members key i {
      <Trail member={member} tick={min(tick, F64(member.fate_tick()))}/>
    }
    for i, member in family.members key i { <Member member={member} tick={tick}/> }
    for i, member in family.members key i {
      if F64(member.fate_tick()) <= tick { <Star member={member} blocks={blocks}/> }
    }
  </g>
}

view Trail(member: Umbrella, tick: F64) {
  ticks = tick.to_int_clamped(0, member.fate_tick()) - member.launch_tick()

  if ticks > 0 {
    <path class="trail generation-{member.generation}" d={arc(member.launch, ticks)}/>
  }
}

// A furled umbrella flies in a parabola, which one quadratic curve draws exactly.
pub fn arc(launch: Launch, ticks: Int) -> Text {
  control = launch.from + launch.velocity * (F64(ticks) / ticks_per_second / 2.0)
  "M{point(launch.from)}Q{point(control)} {point(launch.pose_at(ticks).hub)}"
}

view Member(member: Umbrella, tick: F64) {
  state = member.state_at(tick.to_int_clamped(0, member.rest_tick()))

  if state == :packed { return }

  <g class="member {state.name}">
    if state == :open {
      <g transform="translate({point(member.pose_at(member.fate_tick()).hub)})">
        <circle class="puff" r={member.width() * 0.8}/>
      </g>
    }
    <UmbrellaPicture
      generation={member.generation}
      pose={pose_between_ticks(member, tick)}
      openness={match state {
        :open => spring((tick - F64(member.fate_tick())) / opening_ticks)
        :struck => knocked_loose
        else => 0.0
      }}
    />
  </g>
}

// It's drawn over the umbrellas, since one often comes to rest just where it touched.
view Star(member: Umbrella, blocks: List<Block>) {
  at = member.touch(blocks) else return

  <g class="touch" transform="translate({point(at)})">
    <path class="bonk" d="M0-26L7-9L25-13L13 2L23 18L5 14L-3 30L-9 12L-27 11L-13-2L-21-19L-5-11Z"/>
  </g>
}

// A screen's frames don't fall on the ticks.
fn pose_between_ticks(member: Umbrella, tick: F64) -> Pose {
  whole = tick.to_int_clamped(0, member.rest_tick())
  (before, after) = (member.pose_at(whole), member.pose_at(whole + 1))
  share = tick - tick.floor()
  Pose {
    hub: before.hub + (after.hub - before.hub) * share,
    tilt: before.tilt + (after.tilt - before.tilt) * share,
  }
}

// Goes from 0 to 1, and overshoots a little on the way.
fn spring(progress: F64) -> F64 {
  left = min(progress, 1.0) - 1.0
  1.0 + left * left * (3.2 * left + 2.2)
}

// The drawing is 100 wide, and is scaled to the generation's width. A furled canopy is the same
// drawing, made narrow and long.
pub view UmbrellaPicture(generation: Int, pose: Pose, openness: F64) {
  dome = shape.dome_height * 100.0
  shaft = shape.shaft_length * 100.0

  <g
    class="umbrella generation-{generation}"
    transform="translate({point(pose.hub)}) rotate({pose.tilt.round_to(1)}) scale({shape.width_of(generation) / 100.0})"
  >
    <path class="shaft" d="M0 {-shape.tip_height * 100.0}V{shaft - 12.0}"/>
    <path class="handle" d="M0 {shaft - 14.0}v8a6 6 0 0 1-12 0"/>
    <g transform="translate(0 {-dome}) scale({0.15 + 0.85 * openness} {1.8 - 0.8 * openness}) translate(0 {dome})">
      <path
        class="cloth"
        d="M-50 0A50 {dome} 0 0 1 50 0q-8-7-17 0q-10-8-21 0q-12-8-24 0q-11-8-21 0q-9-7-17 0Z"
      />
      <path class="stripe" d="M-33 0A33 {dome} 0 0 1 0 {-dome}A12 {dome} 0 0 0-12 0q-11-8-21 0Z"/>
      <path class="stripe" d="M33 0A33 {dome} 0 0 0 0 {-dome}A12 {dome} 0 0 1 12 0q11-8 21 0Z"/>
    </g>
  </g>
}
