// A throw as a short code for a link, such as "lamp_47_83_-25".
import ./jobs { Job }
import ./throw { Angle, Spin, Strength, Throw }

pub fn write(job: Job, throw: Throw) -> Text {
  "{job.name}_{throw.angle}_{throw.strength}_{throw.spin}"
}

pub fn parse(code: Str) -> (Job, Throw)? {
  [name, angle, strength, spin] = code.split('_').list() else return none
  throw = Throw {
    angle: try Angle.of(try angle.to_int()),
    strength: try Strength.of(try strength.to_int()),
    spin: try Spin.of(try spin.to_int()),
  }

  (try Job.from_name(name), throw)
}

test "a code reads back" (job: Job, throw: Throw) {
  expect parse(write(job, throw)) == some((job, throw))
}

test "a damaged code is refused" {
  expect parse(
    each("", "lamp_47_83", "moon_47_83_0", "lamp_47_101_0", "lamp_x_83_0", "lamp_47_83_0_1")
  ) is none
}
