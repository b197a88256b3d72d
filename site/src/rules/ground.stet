// A building site: its path, what stands on it, and its weather.
import ./cover { Span }
import ./geometry { Block, Vector }

// The umbrella is thrown from here, by someone who's standing on the back of the truck.
pub const hand = Vector { x: 250.0, y: 240.0 }

pub type Prop =
  | truck
  | barrow(x: F64)
  | post(x: F64, height: F64)
  | lamp(x: F64, height: F64)
  | sign(x: F64, height: F64)

// The solid parts of a prop.
pub fn Prop.blocks(self) -> List<Block> {
  match self {
    :truck => [
      Block { left: -30.0, right: 125.0, top: 185.0 },
      Block { left: 125.0, right: 330.0, top: 100.0 },
    ]
    :barrow(x) => [Block { left: x - 55.0, right: x + 55.0, top: 75.0 }]
    :post(x, height) => [pole(x, height)]
    :lamp(x, height) => [
      pole(x, height),
      Block { left: x - 110.0, right: x, bottom: height - 24.0, top: height },
    ]
    :sign(x, height) => [
      pole(x, height),
      Block { left: x - 65.0, right: x + 65.0, bottom: height - 90.0, top: height },
    ]
  }
}

fn pole(x: F64, height: F64) -> Block { Block { left: x - 8.0, right: x + 8.0, top: height } }

pub type Generations = Int where 1 <= it <= 5

pub data Site {
  path: Span,
  props: List<Prop> = [],
  // How fast the wind carries an open umbrella to the right, in centimeters a second.
  wind: F64 = 0.0,
  // How far the rain travels to the right for each centimeter that it falls.
  slant: F64 = 0.0,
  // How many generations the family has, counting the umbrella that's thrown.
  generations: Generations = 4,
}

pub fn Site.blocks(self) -> List<Block> {
  // Every prop is solid, and nothing else is.
  claim identical(result, @props.flat_map(prop => prop.blocks()))

  @props.flat_map(prop => prop.blocks())
}

// Whether the line from `a` to `b` stays above the ground and out of all the blocks.
pub fn is_clear(a: Vector, b: Vector, blocks: [Block]) -> Bool {
  claim result
    == (a.y > 0.0 and b.y > 0.0 and every block in blocks { not block.is_crossed_by(a, b) })

  a.y > 0.0 and b.y > 0.0 and not blocks.any(block => block.is_crossed_by(a, b))
}

// Where a line that starts in the clear first meets the ground or a block, if it does.
pub fn first_touch(a: Vector, b: Vector, blocks: [Block]) -> Vector? {
  claim (result is none) == is_clear(a, b, blocks)
  claim if result is some(point) { not is_clear(a, point, blocks) }

  if is_clear(a, b, blocks) { return none }

  // Halving the longest shaft this often leaves less than a hundredth of a millimeter.
  var clear = a, touching = b
  for _ in 0..20 {
    middle = (clear + touching) / 2.0
    if is_clear(a, middle, blocks) { clear = middle } else { touching = middle }
  }

  touching
}
