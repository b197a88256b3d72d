// A site in whole numbers, as its maker lays it out, and the limits that it has to keep to.
import json { Json }
import ./cover { Span }
import ./ground { Prop, Site }

pub type Kind = barrow | post | lamp | sign
pub Kind is Json

// Any prop but the truck, in centimeters. A barrow's size is fixed, so its height is left at 0.
pub data Piece { kind: Kind, x: Int, height: Int = 0 }
pub Piece is Json

// What a maker or a link asks for, which may break the limits. The path runs between `from` and
// `to`, the wind is in centimeters a second, and the slant is in centimeters for each meter of
// fall.
pub data Plan { from: Int, to: Int, pieces: List<Piece>, wind: Int, slant: Int, generations: Int }
pub Plan is Json

pub const nearest = 400
pub const furthest = 1650
pub const step = 10
pub const shortest_path = 300
pub const most_pieces = 8
pub const lowest = 100
pub const highest = 650
pub const strongest_wind = 100
pub const steepest_slant = 75
pub const weather_step = 5

// The limit that a plan breaks.
pub type Fault =
  | path_out_of_bounds
  | path_too_short
  | too_many_props
  | prop_out_of_bounds
  | height_out_of_bounds
  | between_steps
  | touches_truck(Kind)
  | props_touch(Kind, Kind)
  | wind
  | slant
  | generations

pub fn Piece.prop(self) -> Prop {
  (x, height) = (F64(@x), F64(@height))
  match @kind {
    :barrow => :barrow(x)
    :post => :post(x, height)
    :lamp => :lamp(x, height)
    :sign => :sign(x, height)
  }
}

fn do_touch(a: Prop, b: Prop) -> Bool {
  others = b.blocks()
  a.blocks().any(block => others.any(other => block.touches(other)))
}

fn Piece.fault(self) -> Fault? {
  if not (nearest <= @x <= furthest) { return :prop_out_of_bounds }
  is_in_bounds = if @kind == :barrow { @height == 0 } else { lowest <= @height <= highest }
  if not is_in_bounds { return :height_out_of_bounds }
  if @x % step != 0 or @height % step != 0 { return :between_steps }
  if do_touch(@prop(), :truck) { return :touches_truck(@kind) }
  none
}

fn is_weather(amount: Int, most: Int) -> Bool {
  -most <= amount <= most and amount % weather_step == 0
}

pub fn Plan.fault(self) -> Fault? {
  claim (result is none) == keeps_the_limits(self)

  if not (nearest <= @from <= furthest and nearest <= @to <= furthest) {
    return :path_out_of_bounds
  }

  if @to - @from < shortest_path { return :path_too_short }
  if @from % step != 0 or @to % step != 0 { return :between_steps }
  if not is_weather(@wind, strongest_wind) { return :wind }
  if not is_weather(@slant, steepest_slant) { return :slant }
  if not (1 <= @generations <= 5) { return :generations }
  if @pieces.size > most_pieces { return :too_many_props }
  for at, piece in @pieces {
    if piece.fault() is some(fault) { return fault }
    for earlier in @pieces[..at] {
      if do_touch(piece.prop(), earlier.prop()) { return :props_touch(piece.kind, earlier.kind) }
    }
  }

  none
}

// The limits as README.md gives them, with none of the constants above.
spec fn keeps_the_limits(plan: Plan) -> Bool {
  400 <= plan.from
    and plan.from + 300 <= plan.to <= 1650
    and plan.from % 10 == 0
    and plan.to % 10 == 0
    and -100 <= plan.wind <= 100
    and plan.wind % 5 == 0
    and -75 <= plan.slant <= 75
    and plan.slant % 5 == 0
    and 1 <= plan.generations <= 5
    and plan.pieces.size <= 8
    and every at in 0..plan.pieces.size { stands_alone(plan.pieces, at) }
}

spec fn stands_alone(pieces: [Piece], at: Int) -> Bool {
  piece = pieces[at]
  400 <= piece.x <= 1650
    and piece.x % 10 == 0
    and (if piece.kind == :barrow { piece.height == 0 } else { 100 <= piece.height <= 650 })
    and piece.height % 10 == 0
    and not do_touch(piece.prop(), :truck)
    and every earlier in pieces[..at] { not do_touch(piece.prop(), earlier.prop()) }
}

// A plan that keeps the limits. Only these are played on.
pub type Layout { pub readonly plan: Plan }
  // allow(slow-guard): the props are counted before any two are compared.
  claim keeps_the_limits(@plan)

pub Layout is Json

pub fn Layout.of(plan: Plan) -> Layout? {
  claim (result is not none) == keeps_the_limits(plan)
  claim if result is some(layout) { layout.plan == plan }

  if plan.fault() is none { Layout { plan } } else { none }
}

pub fn Layout.site(self) -> Site {
  // A percentage needs a path with some length.
  claim result.path.from < result.path.to

  var props: List<Prop> = [:truck]
  props.append(@plan.pieces.map(piece => piece.prop()))
  Site {
    path: Span { from: @plan.from, to: @plan.to },
    props,
    wind: F64(@plan.wind),
    slant: F64(@plan.slant) / 100.0,
    generations: @plan.generations,
  }
}

// The order in which the props were added makes no difference.
pub fn Layout.is_same_as(self, other: Layout) -> Bool {
  Plan { ..@plan, pieces: [] } == Plan { ..other.plan, pieces: [] }
    and @plan.pieces.all(piece => other.plan.pieces.has(piece))
    and other.plan.pieces.all(piece => @plan.pieces.has(piece))
}

pub fn barrow(x: Int) -> Piece { Piece { kind: :barrow, x } }
pub fn post(x: Int, height: Int) -> Piece { Piece { kind: :post, x, height } }
pub fn lamp(x: Int, height: Int) -> Piece { Piece { kind: :lamp, x, height } }
pub fn sign(x: Int, height: Int) -> Piece { Piece { kind: :sign, x, height } }
