// Sites for the tests to play on.
import random
import ./layout { Kind, Layout, Piece, Plan, barrow, lamp }

pub const lamp_and_barrow = Plan {
  from: 600,
  to: 1400,
  pieces: [barrow(800), lamp(1200, 500)],
  wind: -50,
  slant: 40,
  generations: 4,
}

// Any allowed layout. Half of them have their props crowded into a few meters.
pub fn layout_from(seed: u32) -> Layout {
  var rng = random.new(seed)
  from = 400 + 10 * rng.below(96)
  var plan = Plan {
    from,
    to: from + 300 + 10 * rng.below((1350 - from) / 10 + 1),
    pieces: [],
    wind: 5 * rng.below(41) - 100,
    slant: 5 * rng.below(31) - 75,
    generations: 1 + rng.below(5),
  }

  spread = if rng.chance(0.5) { 126 } else { 30 }
  first = 400 + 10 * rng.below(127 - spread)
  for _ in 0..rng.below(24) {
    kind = Kind.all[rng.below(4)]
    height = if kind == :barrow { 0 } else { 100 + 10 * rng.below(56) }
    plan.pieces.push(Piece { kind, x: first + 10 * rng.below(spread), height })
    if plan.fault() is not none { _ = plan.pieces.pop() }
  }

  allowed(plan)
}

pub fn allowed(plan: Plan) -> Layout { Layout.of(plan) else panic("it breaks a limit") }
