import ./layout { barrow, lamp, post }
import ./samples { lamp_and_barrow }

test "each setting changes its own number, and no other" {
  settings: List<Setting> = [
    :path_from, :path_to, :wind, :slant, :generations, :place(0), :place(1), :height(1),
  ]
  expect settings.map(it => it.value_in(lamp_and_barrow)) == [600, 1400, -50, 40, 4, 800, 1200, 500]
  for setting in settings {
    plan = changed(lamp_and_barrow, setting, 7)
    for other in settings {
      expect other.value_in(plan)
        == if other == setting { 7 } else { other.value_in(lamp_and_barrow) }
    }
  }
}

test "props are added at the end, a barrow with no height, and removed by position" {
  plan = added(added(lamp_and_barrow, :post, 700, 650), :barrow, 920, 650)
  expect removed(plan, 0).pieces == [lamp(1200, 500), post(700, 650), barrow(920)]
}

test "the place that's offered for a new prop is one where it's allowed" {
  kind = Kind.all[each(0..4)]
  var plan = lamp_and_barrow
  while plan.pieces.size < 8 {
    plan = added(plan, kind, roomiest_place(plan, kind, 200), 200)
    expect plan.fault() is none
  }
}
