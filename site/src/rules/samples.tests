// Sites for the tests to play on.
import ./layout { Plan, barrow, lamp }

pub const lamp_and_barrow = Plan {
  from: 600, to: 1400, pieces: [barrow(800), lamp(1200, 500)], wind: -50, slant: 40, generations: 4,
}
