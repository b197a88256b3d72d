import ./samples { lamp_and_barrow }

fn fault_with(piece: Piece) -> Fault? {
  Plan { ..lamp_and_barrow, pieces: lamp_and_barrow.pieces + [piece] }.fault()
}

test "a prop may come as close to another as it can without touching it" {
  expect fault_with(barrow(910)) == Fault.props_touch(:barrow, :barrow)
  expect fault_with(barrow(920)) is none
  expect fault_with(barrow(690)) == Fault.props_touch(:barrow, :barrow)
  expect fault_with(post(1150, 470)) is none
  expect fault_with(post(1150, 480)) == Fault.props_touch(:post, :lamp)
  expect fault_with(lamp(400, 100)) == Fault.touches_truck(:lamp)
  expect fault_with(lamp(400, 130)) is none

  // This one's board reaches over the barrow, from 80 cm up and then from 70.
  expect fault_with(sign(880, 170)) is none
  expect fault_with(sign(880, 160)) == Fault.props_touch(:sign, :barrow)
}

test "a prop has to keep to its bounds and its steps" {
  expect fault_with(each(post(400, 100), sign(1650, 650), barrow(1650))) is none
  expect fault_with(post(each(390, 1660, Int.max_value()), 200)) == Fault.prop_out_of_bounds
  expect fault_with(post(500, each(0, 90, 660))) == Fault.height_out_of_bounds
  expect fault_with(Piece { ..barrow(500), height: 100 }) == Fault.height_out_of_bounds
  expect fault_with(each(post(505, 200), post(500, 201))) == Fault.between_steps
}

test "there's room for eight props, and not for nine" {
  posts = List.filled_by(9, i => post(400 + 20 * i, 100))
  expect Plan { ..lamp_and_barrow, pieces: posts[..8] }.fault() is none
  expect Plan { ..lamp_and_barrow, pieces: posts }.fault() == Fault.too_many_props
}

fn path_fault(from: Int, to: Int) -> Fault? { Plan { ..lamp_and_barrow, from, to }.fault() }

test path_fault {
  400, 1650 => none
  600, 900  => none
  600, 890  => :path_too_short
  1400, 600 => :path_too_short
  390, 900  => :path_out_of_bounds
  600, 1660 => :path_out_of_bounds
  605, 1400 => :between_steps
}

fn weather_fault(wind: Int, slant: Int, generations: Int) -> Fault? {
  Plan { ..lamp_and_barrow, wind, slant, generations }.fault()
}

test weather_fault {
  -100, 75, 1 => none
  100, -75, 5 => none
  -105, 0, 1  => :wind
  -3, 0, 1    => :wind
  0, 80, 1    => :slant
  0, 12, 1    => :slant
  0, 0, 0     => :generations
  0, 0, 6     => :generations
}

test "a layout's site has the truck, and the rest in the rules' own units" {
  expect Layout.of(lamp_and_barrow)?.site() == Site {
    path: Span { from: 600, to: 1400 },
    props: [:truck, :barrow(800.0), :lamp(1200.0, 500.0)],
    wind: -50.0,
    slant: 0.4,
    generations: 4,
  }
}
