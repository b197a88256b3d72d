// The size and outline of an umbrella, which the rules and the drawings share.
import ./geometry { Vector }

// The thrown umbrella is generation 1. The width is the open canopy's.
pub table width_of(generation: Int) -> F64 {
  1    => 170.0
  2    => 134.0
  3    => 104.0
  4    => 80.0
  else => 60.0
}

claim every generation in 1..5 { width_of(generation + 1) < width_of(generation) }

// The canopy is half an ellipse that rises this much above the hub, as a share of its width.
pub const dome_height = 0.36

// The handle ends this far below the hub, as a share of the canopy's width.
pub const shaft_length = 0.6

// The tip is this far above the hub, as a share of the canopy's width.
pub const tip_height = 0.42

pub fn tip_offset(width: F64) -> Vector { Vector { y: tip_height * width } }

pub fn handle_offset(width: F64) -> Vector { Vector { y: -shaft_length * width } }

// Points along the canopy from one rim to the other, as offsets from the hub.
pub fn canopy_offsets(width: F64) -> List<Vector> {
  List.filled_by(19, i => {
    radians = (F64(i) * 10.0).to_radians()
    Vector { x: radians.cos() / 2.0, y: radians.sin() * dome_height } * width
  })
}
