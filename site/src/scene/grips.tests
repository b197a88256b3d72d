import ../rules/samples { lamp_and_barrow }

fn grabbed(x: F64, y: F64) -> Setting? {
  nearest_to(Vector { x, y }, lamp_and_barrow, 20.0, 30.0)?.setting
}

test grabbed {
  760.0, 70.0    => :place(0)
  1220.0, 300.0  => :place(1)
  1100.0, 490.0  => :place(1)
  1195.0, 490.0  => :height(1)
  610.0, -50.0   => :path_from
  1400.0, -100.0 => :path_to
  345.0, 735.0   => :wind
  1524.0, 735.0  => :slant
  1000.0, 300.0  => none
  100.0, 100.0   => none
}

test "on any site, each knob can be grabbed, even where a phone makes them large" (seed: u32) {
  plan = samples.layout_from(seed).plan
  for grip in all_of(plan) { expect nearest_to(grip.knob(plan), plan, 45.0, 80.0) == grip }
}

test "a drag goes by whole steps, along its own direction" {
  expect wind.dragged(lamp_and_barrow, Vector { x: 272.0, y: -300.0 }) == 50
  expect across(:place(0), 0.0).dragged(lamp_and_barrow, Vector { x: -26.0 }) == 770
}
