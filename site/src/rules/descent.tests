import random
import ./model

const start = Pose { hub: Vector { x: 500.0, y: 460.0 } }
const still = Launch { from: Vector {}, velocity: Vector {} }

fn rest(poses: [Pose]) -> Pose { poses.last() else panic("there are no poses") }

fn handle(poses: [Pose]) -> Vector { rest(poses).place(shape.handle_offset(100.0)) }

test "in still air an open umbrella comes straight down, and stands on its handle" {
  poses = drift(start, still, 100.0, 0.0, [])
  expect rest(poses).hub.x == 500.0
  expect 0.0 < handle(poses).y < 4.0
}

test "the wind carries an open umbrella for as long as it falls" {
  // It falls 400 cm at 200 a second, so a wind of half that speed moves it by 200.
  expect rest(drift(start, still, 100.0, 100.0, [])).hub.x.is_near(700.0, 3.0)
  expect rest(drift(start, still, 100.0, -100.0, [])).hub.x.is_near(300.0, 3.0)
}

test "an open umbrella perches on a barrow" {
  poses = drift(start, still, 100.0, 0.0, [Block { left: 445.0, right: 555.0, top: 75.0 }])
  expect 75.0 < handle(poses).y < 79.0
}

test "blown against a post, an open umbrella slides down to the ground on the near side" {
  poses = drift(start, still, 100.0, 100.0, [Block { left: 600.0, right: 616.0, top: 500.0 }])
  expect 585.0 < rest(poses).hub.x < 600.0
  expect handle(poses).y < 4.0
}

test "an open umbrella that slides down a post on its side lands on its rim" {
  on_its_side = Pose { ..start, tilt: 90.0 }
  post = Block { left: 500.01, right: 516.0, top: 500.0 }
  landed = rest(drift(on_its_side, still, 100.0, 100.0, [post]))
  expect landed.tilt == 90.0 and 50.0 < landed.hub.y < 54.0
}

test "however an umbrella opens beside a post, its shaft doesn't swing into it" (seed: u32) {
  var rng = random.new(seed)
  for _ in 0..40 {
    opened = Pose { ..start, tilt: F64(rng.between(-230, 230)) }
    left = F64(rng.between(390, 600))
    blocks = [Block { left, right: left + 16.0, top: F64(rng.between(300, 600)) }]
    if model.touches_anything(blocks, opened.hub, model.handle(opened, 1)) { continue }
    poses = drift(opened, still, 170.0, F64(rng.between(-75, 75)), blocks)
    for i in 1..poses.size {
      expect not model.swings_into(blocks, poses[i - 1], poses[i], 1)
    }
  }
}

test "spin leaves an open umbrella leaning the same way" {
  expect rest(drift(start, Launch { ..still, spin: 60.0 }, 100.0, 0.0, [])).tilt > 10.0
  expect rest(drift(start, Launch { ..still, spin: -60.0 }, 100.0, 0.0, [])).tilt < -10.0
}

test "a struck umbrella bounces back, and ends up lying on the ground" {
  lying = rest(tumble(start, Launch { ..still, velocity: Vector { x: 400.0 } }, []))
  expect lying.hub.x < 500.0 and lying.hub.y < 13.0
  expect lying.tilt.is_near(90.0, 2.0)
}
