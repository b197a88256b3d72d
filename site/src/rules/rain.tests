import ./geometry { Block }
import ./launch { Launch }

// This opens at x = 500, and comes straight down. Its canopy is 170 wide, and rises 61 above the
// hub.
fn dropped(blocks: [Block]) -> Umbrella {
  Umbrella(
    1,
    none,
    Launch { from: Vector { x: 500.0, y: 4000.0 }, velocity: Vector { y: 10.0 } },
    0.0,
    blocks,
  )
}

test "in upright rain a canopy shelters its own width" {
  expect shelter(dropped([]), 0.0) == Span { from: 415, to: 585 }
}

test "slanting rain moves the shelter downwind, and further for a perched umbrella" {
  // The hub rests 102 up, which moves it by 51. The dome adds 5 on the far side.
  standing = shelter(dropped([]), 0.5) else panic("it opened")
  expect 466 <= standing.from <= 468 and 641 <= standing.to <= 643

  perched = shelter(dropped([Block { left: 400.0, right: 600.0, top: 200.0 }]), -0.5)
    else panic("it opened")
  expect 257 <= perched.from <= 259 and 432 <= perched.to <= 434
}

test "a drop stops on the highest canopy in its way, or else on the ground" {
  low: List<Vector> = [Vector { x: 0.0, y: 100.0 }, Vector { x: 100.0, y: 100.0 }]
  high: List<Vector> = [Vector { x: -50.0, y: 200.0 }, Vector { x: 0.0, y: 200.0 }]
  expect drop_end(75.0, 0.5, [low, high]) == Vector { x: -25.0, y: 200.0 }
  expect drop_end(125.0, 0.5, [low, high]) == Vector { x: 75.0, y: 100.0 }
  expect drop_end(175.0, 0.5, [low, high]) == Vector { x: 175.0 }
}

test "the rain pocks just what's uncovered" {
  shelters = [Span { from: 0, to: 12 }, Span { from: 13, to: 15 }]
  expect wet_centimeters(Span { from: 10, to: 17 }, shelters) == [12, 15, 16]
}
