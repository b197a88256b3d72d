import ./samples { allowed, lamp_and_barrow }

const sample = `{"layout":{"plan":{"from":600,"to":1400,"pieces":[{"kind":"barrow","x":800,"height":0},{"kind":"lamp","x":1200,"height":500}],"wind":-50,"slant":40,"generations":4}},"par":{"angle":50,"strength":80,"spin":0}}`

// A link to the sample, as someone who knows the format could rewrite it.
pub fn forged(part: Str, replacement: Str) -> Text {
  expect sample.contains(part)
  seal(sample.replace(part, replacement))
}

pub fn forged_with_posts(posts: [(Int, Int)]) -> Text {
  extra = posts.map(((x, height)) => json.encode(layout.post(x, height)) + ",").join("")
  forged(`"pieces":[`, `"pieces":[` + extra)
}

pub fn short_posts(count: Size) -> List<(Int, Int)> {
  List.filled_by(count, i => (1500 + 20 * i, 100))
}

test "the sample is what's written for the site with the lamp and the barrow" {
  challenge =
    Challenge.of(allowed(lamp_and_barrow), Throw.nearest(50, 80, 0)) else panic("it scores 79%")
  expect write(challenge) == seal(sample) and parse(seal(sample)) == challenge
}

test "a code reads back" (seed: u32) {
  for strength in [60, 80] {
    for is_no_spin in [false, true] {
      par = Throw.nearest(40, strength, 0)
      challenge = Challenge.of(samples.layout_from(seed), par, is_no_spin: is_no_spin) else continue
      expect parse(write(challenge)) == challenge
    }
  }
}

test "a code that's cut short anywhere, or has any one character changed, is refused" {
  code = seal(sample)
  for at in 0..code.size {
    expect parse(code[..at]) is none
    for slip in ["0", "5", "A", "z", "_"] {
      slipped = code[..at] + slip + code[at + 1..]
      expect slipped == code or parse(slipped) is none
    }
  }
}

test "a code with a true checksum is still refused if it breaks a limit, or its par is under 20%" {
  expect parse(forged_with_posts(short_posts(6))) is not none
  expect parse(
    each(
      forged_with_posts(short_posts(7)),
      forged_with_posts([(700, 650)]),
      forged_with_posts([(1150, 480)]),
      forged("1400", "600"),
      forged("1400", "9223372036854775800"),
      forged("-50", "-105"),
      forged("-50", "{Int.min_value()}"),
      forged(":40,", ":{Int.min_value()},"),
      forged(":4}", ":60}"),
      forged(":80,", ":101,"),
      forged("barrow", "truck"),
      forged(`,"slant":40`, ""),
    )
  ) is none
}

test "a code can't name its own goals" {
  expect parse(forged(`"par"`, `"goals":[98,99,100],"par"`))?.goals == some((48, 64, 79))
}

test "a no-spin code is refused if its par has spin" {
  expect parse(forged(`"spin":0}`, `"spin":0},"is_no_spin":true`))?.is_no_spin == true
  expect parse(forged(`"spin":0}`, `"spin":25}`))?.is_no_spin == false
  expect parse(forged(`"spin":0}`, `"spin":25},"is_no_spin":true`)) is none
}
