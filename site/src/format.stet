// Numbers and weather, as the page words them.
import ./rules/geometry { Vector }

pub fn meters(centimeters: Int) -> Text {
  "{centimeters / 100}.{(centimeters % 100).zero_pad(2)} m"
}

pub fn wind(speed: F64) -> Text {
  if speed == 0.0 { return "No wind" }
  "Wind {(speed.abs() / 100.0).to_fixed(2)} m/s {arrow(speed, "←", "→")}"
}

// The slant is in meters for each meter of fall, and the label is in the editor's unit.
pub fn rain(slant: F64) -> Text {
  if slant == 0.0 { return "Upright rain" }
  "Rain {(slant.abs() * 100.0).to_fixed(0)} cm/m {arrow(slant, "↙", "↘")}"
}

fn arrow(direction: F64, left: Str, right: Str) -> Text {
  if direction < 0.0 { left } else { right }
}

// A point as SVG wants it. The rules have y pointing up, and SVG has it pointing down.
pub fn point(at: Vector) -> Text { "{at.x.round_to(1)} {(0.0 - at.y).round_to(1)}" }

expect meters(1205) == "12.05 m" and meters(7) == "0.07 m"
expect wind(-75.0) == "Wind 0.75 m/s ←" and rain(0.55) == "Rain 55 cm/m ↘"
expect rain(-0.05) == "Rain 5 cm/m ↙" and rain(0.0) == "Upright rain"
expect point(Vector { x: 1.26, y: 30.0 }) == "1.3 -30"
