// What the player chooses, and how that becomes the first umbrella's launch.
import json { Json }
import ./geometry { Vector }
import ./ground { hand }
import ./launch { Launch, gravity }

// Degrees above level.
pub const lowest_angle = 10
pub const highest_angle = 85
pub type Angle = Int where lowest_angle <= it <= highest_angle

// A percentage of the hardest throw.
pub const least_strength = 20
pub const full_strength = 100
pub type Strength = Int where least_strength <= it <= full_strength

// Degrees a second, clockwise.
pub const fastest_spin = 120
pub type Spin = Int where -fastest_spin <= it <= fastest_spin

const hardest_speed = 1150.0

pub data Throw { angle: Angle, strength: Strength, spin: Spin }
pub Throw is Json

pub fn Throw.launch(self) -> Launch {
  tilt = 90.0 - F64(@angle)
  speed = hardest_speed * F64(@strength) / 100.0
  Launch { from: hand, velocity: Vector { y: speed }.turned(tilt), tilt, spin: F64(@spin) }
}

// What this aim comes to on an ordinary site, or on a no-spin challenge.
pub fn Throw.as_allowed(self, is_no_spin: Bool) -> Throw {
  claim result.angle == @angle and result.strength == @strength
  claim result.spin == if is_no_spin { 0 } else { @spin }

  if is_no_spin { Throw { ..self, spin: 0 } } else { self }
}

// The allowed throw that's nearest to these numbers.
pub fn Throw.nearest(angle: Int, strength: Int, spin: Int) -> Throw {
  Throw {
    angle: angle.clamp(lowest_angle, highest_angle),
    strength: strength.clamp(least_strength, full_strength),
    spin: spin.clamp(-fastest_spin, fastest_spin),
  }
}

// The throw with this spin that opens at the target, or as near to it as one can.
pub fn Throw.opening_at(target: Vector, spin: Spin) -> Throw {
  reach = target - hand

  // The top of a parabola is half as high as the point that it set out toward.
  degrees = (2.0 * max(reach.y, 0.0)).atan2(reach.x).to_degrees()
  angle = degrees.round().to_int_clamped(lowest_angle, highest_angle)
  (sin, cos) = (F64(angle).to_radians().sin(), F64(angle).to_radians().cos())

  // At one angle the tops all lie on a line, at a distance that goes as the square of the speed.
  line = Vector { x: sin * cos, y: sin * sin / 2.0 } / gravity
  squared_speed = max(0.0, reach.x * line.x + reach.y * line.y) / line.length().powi(2)
  percent = squared_speed.sqrt() / hardest_speed * 100.0
  strength = percent.round().to_int_clamped(least_strength, full_strength)
  Throw { angle, strength, spin }
}
