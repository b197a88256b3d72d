import test_tabs { becomes_true, css, open_tab, wait }
import ../helpers { figures }
import ../rules/jobs { Job }
import ../rules/throw { Throw }

with test_tabs

test "the rain holds off until every umbrella is down" {
  tab = open_tab("/")
  tab.click("Throw")
  wait(2s)
  expect tab.count(css(".streak")) == 0 and tab.count(css(".pock")) == 0
  expect becomes_true(10s, () => tab.count(css(".streak")) > 0)
  landed = tab.attribute(css(".umbrella.generation-1"), "transform")
  wait(3s)
  expect tab.attribute(css(".umbrella.generation-1"), "transform") == landed
  expect tab.count(css(".pock")) > 0 and tab.count(css(".lee")) == 7
}

test "the dry stretches are drawn where they're scored, and only the rest is pocked" {
  tab = open_tab("/")
  helpers.throw_and_skip(tab, 45, 80, 0)
  dry = Outcome(Job.garden.site(), Throw { angle: 45, strength: 80, spin: 0 }).dry_stretches()
  expect dry.size > 1
  for selector in [".dry", ".saved"] {
    expect helpers.numbers(tab, selector, "x") == dry.map(stretch => stretch.from)
    expect helpers.numbers(tab, selector, "width") == dry.map(stretch => stretch.length())
  }

  even = List.filled_by(325, i => 620 + 2 * i)
  expect helpers.numbers(tab, ".pock", "cx") == even.filter(x => not dry.any(span => span.has(x)))
}

test "aiming again stops the rain, and leaves the last throw to aim by" {
  tab = open_tab("/")
  helpers.throw_and_skip(tab, 45, 80, 0)
  tab.type("Angle", "50")
  expect tab.count(css(".streak")) == 0 and tab.count(css(".pock")) == 0
  expect tab.count(css(".aiming .member")) == 7 and tab.count(css(".ruler")) == 1
  tab.click("Throw")
  expect tab.count(css(".member")) == 1 and tab.count(css(".ruler")) == 0
}

test "streaks slant with the rain, and reach the path only where it's wet" {
  tab = open_tab("/")
  helpers.choose_job(tab, 4)
  helpers.throw_and_skip(tab, 45, 90, 30)
  dry = Outcome(Job.seaside.site(), Throw { angle: 45, strength: 90, spin: 30 }).dry_stretches()
  for i in 1..=tab.count(css(".streak")) {
    [x0, y0, x1, y1] =
      figures(tab.attribute(css(":nth-child({i} of .streak)"), "d")) else panic("it's a line")
    expect (x1 - x0).is_near(-0.5 * (y1 - y0), 0.2)
    bound_for = (x0 + 0.5 * y0).to_int_clamped(0, 2000)
    if 450 <= bound_for < 1400
        and not dry.any(span => span.from == bound_for or span.to == bound_for) {
      expect (y1 < 0.0) == dry.any(span => span.has(bound_for))
    }
  }
}

test "the biggest umbrella is drawn up the slant from the stretch that it keeps dry" {
  tab = open_tab("/")
  helpers.choose_job(tab, 5)
  helpers.throw_and_skip(tab, 32, 80, -25)
  [x, y, _, scale] =
    figures(tab.attribute(css(".member .generation-1"), "transform")) else panic("there are four")
  [_, _, _, _, right, _, left] =
    figures(tab.attribute(css(".lee:first-child"), "d")) else panic("there are seven")
  expect scale == 1.7 and ((left + right) / 2.0).is_near(x - 0.75 * y, 15.0)
}

test "as the rain starts, even the last to land is drawn where its shelter was worked out" {
  tab = open_tab("/")
  tab.set_frame_rate(10)
  helpers.aim(tab, 53, 77, 25)
  members = Outcome(Job.garden.site(), Throw { angle: 53, strength: 77, spin: 25 }).family.members
  expect members.any(member => member.rest_tick() > members[0].rest_tick() + 60)
  tab.click("Throw")
  expect becomes_true(15s, () => tab.count(css(".streak")) > 0)
  for i, member in members {
    drawn = tab.attribute(css(":nth-child({i + 1} of .member) .umbrella"), "transform")
    [x, y, tilt, _] = figures(drawn) else panic("there are four")
    rest = member.rest_pose()
    expect x.is_near(rest.hub.x, 0.1)
      and y.is_near(-rest.hub.y, 0.1)
      and tilt.is_near(rest.tilt, 0.1)
  }
}
