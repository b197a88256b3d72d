// Which part of the site the picture shows. It's in centimeters, with the ground at y = 0.
import ../rules/geometry { Vector }

pub const left = -60.0
pub const top = -790.0
pub const width = 1800.0
pub const height = 910.0

// The camera pulls back about the middle of the ground.
pub const middle = left + width / 2.0

// The zoom that shows a hub at this height, with room for its canopy. It's never more than 1.
pub fn zoom_for(hub_height: F64) -> F64 { min(1.0, -top / (hub_height + 140.0)) }

// The point of the site that's under a pixel of a picture that's `pixels` wide.
pub fn site_point(x: F64, y: F64, pixels: F64, zoom: F64) -> Vector {
  scale = width / pixels
  Vector { x: middle + (left + x * scale - middle) / zoom, y: -(top + y * scale) / zoom }
}

// Where the picture's left and right edges are on the site.
pub fn sides(zoom: F64) -> (F64, F64) { (middle - width / 2.0 / zoom, middle + width / 2.0 / zoom) }

expect sides(1.0) == (-60.0, 1740.0) and sides(0.5) == (-960.0, 2640.0)
expect zoom_for(650.0) == 1.0 and zoom_for(1440.0) == 0.5
expect site_point(0.0, 0.0, 900.0, 1.0) == Vector { x: -60.0, y: 790.0 }
expect site_point(500.0, 345.0, 900.0, 0.5) == Vector { x: 1040.0, y: 200.0 }
