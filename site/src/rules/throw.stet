// What the player chooses, and how that becomes the first umbrella's launch.
import json { Json }
import ./geometry { Vector }
import ./ground { hand }
import ./launch { Launch }

// Degrees above level.
pub type Angle = Int where 10 <= it <= 85

// A percentage of the hardest throw.
pub type Strength = Int where 20 <= it <= 100

// Degrees a second, clockwise.
pub type Spin = Int where -120 <= it <= 120

const hardest_speed = 1150.0

pub data Throw { angle: Angle, strength: Strength, spin: Spin }
pub Throw is Json

pub fn Throw.launch(self) -> Launch {
  tilt = 90.0 - F64(@angle)
  speed = hardest_speed * F64(@strength) / 100.0
  Launch { from: hand, velocity: Vector { y: speed }.turned(tilt), tilt, spin: F64(@spin) }
}

// The allowed throw that's nearest to these numbers.
pub fn Throw.nearest(angle: Int, strength: Int, spin: Int) -> Throw {
  Throw {
    angle: angle.clamp(10, 85),
    strength: strength.clamp(20, 100),
    spin: spin.clamp(-120, 120),
  }
}
