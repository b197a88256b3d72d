// Where slanting rain lands. Only an open canopy stops it: posts are too thin, the barrows have
// rusted through, and a furled umbrella is just a stick.
import ./cover { Span, is_under }
import ./geometry { Vector }
import ./shape
import ./umbrella { Umbrella }

// Where the drop that passes through this point would reach the ground.
pub fn landing_x(point: Vector, slant: F64) -> F64 { point.x + point.y * slant }

// The outline of an umbrella's canopy once it's at rest. It's empty if the umbrella never opened.
pub fn canopy(umbrella: Umbrella) -> List<Vector> {
  if not umbrella.climb.opens { return [] }
  shape.canopy_offsets(umbrella.width()).map(offset => umbrella.rest_pose().place(offset))
}

// The two points of a canopy that the rain just grazes. Everything between them is sheltered.
pub fn edges(outline: [Vector], slant: F64) -> (Vector, Vector)? {
  claim (result is none) == outline.is_empty()
  claim if result is some((left, right)) {
    (any point in outline { identical(point, left) })
      and (any point in outline { identical(point, right) })
  }

  claim if result is some((left, right)) {
    every point in outline {
      not (landing_x(point, slant) < landing_x(left, slant))
        and not (landing_x(point, slant) > landing_x(right, slant))
    }
  }

  left = try outline.min_by(point => landing_x(point, slant))
  right = try outline.max_by(point => landing_x(point, slant))
  (left, right)
}

// The centimeter that the drop through a point would land at.
spec fn shadow(point: Vector, slant: F64) -> Int? { (point.x + point.y * slant).round().to_int() }

// The ground that an umbrella keeps dry.
pub fn shelter(umbrella: Umbrella, slant: F64) -> Span? {
  claim (result is none) == not umbrella.climb.opens

  // It's the shadow of the cloth where that came to rest: each end is some point's, and no point's
  // is beyond them.
  spec cloth =
    shape.canopy_offsets(umbrella.width()).map(offset => umbrella.rest_pose().place(offset))
  claim if result is some(span) {
    (any point in cloth { shadow(point, slant) == some(span.from) })
      and (any point in cloth { shadow(point, slant) == some(span.to) })
  }

  claim if result is some(span) {
    every point in cloth {
      if shadow(point, slant) is some(at) { span.from <= at <= span.to }
    }
  }

  (left, right) = try edges(canopy(umbrella), slant)
  prove every point in cloth {
    if shadow(point, slant) is some(at)
        and shadow(left, slant) is some(from)
        and shadow(right, slant) is some(to) {
      from <= at <= to
    }
  } by {
    rounding_keeps_order(landing_x(left, slant), landing_x(point, slant))
    rounding_keeps_order(landing_x(point, slant), landing_x(right, slant))
  }

  Span { from: centimeter(landing_x(left, slant)), to: centimeter(landing_x(right, slant)) }
}

proof fn rounding_keeps_order(low: F64, high: F64) {
  require not (high < low)
  claim if low.round().to_int() is some(from) and high.round().to_int() is some(to) { from <= to }
}

fn centimeter(x: F64) -> Int {
  x.round().to_int() else panic("an umbrella has left the world")
}

// The centimeters of the path that the rain pocks.
pub fn wet_centimeters(path: Span, shelters: [Span]) -> List<Int> {
  claim every at: Int {
    result.has(at) == (path.has(at) and not is_under(shelters, at))
  }

  var wet = List<Int>()
  for at in path.from..path.to {
    if not shelters.any(span => span.has(at)) { wet.push(at) }
  }

  wet
}

// Where the drop that's bound for `x` on the ground ends up: on the first canopy in its way, if
// any.
pub fn drop_end(x: F64, slant: F64, canopies: [List<Vector>]) -> Vector {
  var end = Vector { x }
  for outline in canopies {
    for i in 1..outline.size {
      if crossing(x, slant, outline[i - 1], outline[i]) is some(hit) and hit.y > end.y { end = hit }
    }
  }

  end
}

fn crossing(x: F64, slant: F64, a: Vector, b: Vector) -> Vector? {
  (from, to) = (landing_x(a, slant), landing_x(b, slant))
  if (from <= x) == (to <= x) { return none }
  a + (b - a) * ((x - from) / (to - from))
}
