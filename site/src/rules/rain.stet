// Where slanting rain lands. Only an open canopy stops it: posts are too thin, the barrows have
// rusted through, and a furled umbrella is just a stick.
import ./cover { Span, is_under }
import ./geometry { Vector }
import ./shape
import ./umbrella { Umbrella }

// Where the drop that passes through this point would reach the ground.
pub fn landing_x(point: Vector, slant: F64) -> F64 { point.x + point.y * slant }

// The outline of an umbrella's canopy once it's at rest. It's empty if the umbrella never opened.
pub fn canopy(umbrella: Umbrella) -> List<Vector> {
  if not umbrella.climb.opens { return [] }
  shape.canopy_offsets(umbrella.width()).map(offset => umbrella.rest_pose().place(offset))
}

// The two points of a canopy that the rain just grazes. Everything between them is sheltered.
pub fn edges(outline: [Vector], slant: F64) -> (Vector, Vector)? {
  left = try outline.min_by(point => landing_x(point, slant))
  right = try outline.max_by(point => landing_x(point, slant))
  (left, right)
}

// The ground that an umbrella keeps dry.
pub fn shelter(umbrella: Umbrella, slant: F64) -> Span? {
  claim (result is none) == not umbrella.climb.opens

  (left, right) = try edges(canopy(umbrella), slant)
  Span { from: centimeter(landing_x(left, slant)), to: centimeter(landing_x(right, slant)) }
}

fn centimeter(x: F64) -> Int {
  x.round().to_int() else panic("an umbrella has left the world")
}

// The centimeters of the path that the rain pocks.
pub fn wet_centimeters(path: Span, shelters: [Span]) -> List<Int> {
  claim every at: Int {
    result.has(at) == (path.has(at) and not is_under(shelters, at))
  }

  var wet = List<Int>()
  for at in path.from..path.to {
    if not shelters.any(span => span.has(at)) { wet.push(at) }
  }

  wet
}

// Where the drop that's bound for `x` on the ground ends up: on the first canopy in its way, if
// any.
pub fn drop_end(x: F64, slant: F64, canopies: [List<Vector>]) -> Vector {
  var end = Vector { x }
  for outline in canopies {
    for i in 1..outline.size {
      if crossing(x, slant, outline[i - 1], outline[i]) is some(hit) and hit.y > end.y { end = hit }
    }
  }

  end
}

fn crossing(x: F64, slant: F64, a: Vector, b: Vector) -> Vector? {
  (from, to) = (landing_x(a, slant), landing_x(b, slant))
  if (from <= x) == (to <= x) { return none }
  a + (b - a) * ((x - from) / (to - from))
}
