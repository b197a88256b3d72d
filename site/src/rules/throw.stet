// What the player chooses, and how that becomes the first umbrella's launch.
import json { Json }
import ./geometry { Vector }
import ./ground { hand }
import ./launch { Launch, gravity }

// Degrees above level.
pub type Angle = Int where 10 <= it <= 85

// A percentage of the hardest throw.
pub type Strength = Int where 20 <= it <= 100

// Degrees a second, clockwise.
pub type Spin = Int where -120 <= it <= 120

const hardest_speed = 1150.0

pub data Throw { angle: Angle, strength: Strength, spin: Spin }
pub Throw is Json

pub fn Throw.launch(self) -> Launch {
  tilt = 90.0 - F64(@angle)
  speed = hardest_speed * F64(@strength) / 100.0
  Launch { from: hand, velocity: Vector { y: speed }.turned(tilt), tilt, spin: F64(@spin) }
}

// What this aim comes to on an ordinary site, or on a no-spin challenge.
pub fn Throw.as_allowed(self, is_no_spin: Bool) -> Throw {
  claim result.angle == @angle and result.strength == @strength
  claim result.spin == if is_no_spin { 0 } else { @spin }

  if is_no_spin { Throw { ..self, spin: 0 } } else { self }
}

// The allowed throw that's nearest to these numbers.
pub fn Throw.nearest(angle: Int, strength: Int, spin: Int) -> Throw {
  Throw {
    angle: angle.clamp(10, 85),
    strength: strength.clamp(20, 100),
    spin: spin.clamp(-120, 120),
  }
}

// The throw with this spin that opens at the target, or as near to it as one can.
pub fn Throw.opening_at(target: Vector, spin: Spin) -> Throw {
  reach = target - hand

  // The top of a parabola is half as high as the point that it set out toward.
  angle = (2.0 * max(reach.y, 0.0)).atan2(reach.x).to_degrees().round().to_int_clamped(10, 85)
  (sin, cos) = (F64(angle).to_radians().sin(), F64(angle).to_radians().cos())

  // At one angle the tops all lie on a line, at a distance that goes as the square of the speed.
  line = Vector { x: sin * cos, y: sin * sin / 2.0 } / gravity
  squared_speed = max(0.0, reach.x * line.x + reach.y * line.y) / line.length().powi(2)
  strength = (squared_speed.sqrt() / hardest_speed * 100.0).round().to_int_clamped(20, 100)
  Throw { angle, strength, spin }
}
