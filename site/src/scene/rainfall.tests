import test_tabs { becomes_true, css, open_tab, wait }
import ../helpers
import ../rules/jobs { Job }
import ../rules/throw { Throw }

with test_tabs

test "the rain holds off until every umbrella is down" {
  tab = open_tab("/")
  tab.click("Throw")
  wait(2s)
  expect tab.count(css(".streak")) == 0 and tab.count(css(".pock")) == 0
  expect becomes_true(10s, () => tab.count(css(".streak")) > 0)
  landed = tab.attribute(css(".umbrella.generation-1"), "transform")
  wait(3s)
  expect tab.attribute(css(".umbrella.generation-1"), "transform") == landed
  expect tab.count(css(".pock")) > 0 and tab.count(css(".lee")) == 7
}

test "the dry stretches are drawn where they're scored, and only the rest is pocked" {
  tab = open_tab("/")
  helpers.throw_and_skip(tab, 45, 80, 0)
  dry = Outcome(Job.garden.site(), Throw { angle: 45, strength: 80, spin: 0 }).dry_stretches()
  expect dry.size > 1
  for selector in [".dry", ".saved"] {
    expect helpers.numbers(tab, selector, "x") == dry.map(stretch => stretch.from)
    expect helpers.numbers(tab, selector, "width") == dry.map(stretch => stretch.length())
  }

  even = List.filled_by(325, i => 620 + 2 * i)
  expect helpers.numbers(tab, ".pock", "cx") == even.filter(x => not dry.any(span => span.has(x)))
}

test "aiming again stops the rain, and leaves the last throw to aim by" {
  tab = open_tab("/")
  helpers.throw_and_skip(tab, 45, 80, 0)
  tab.type("Angle", "50")
  expect tab.count(css(".streak")) == 0 and tab.count(css(".pock")) == 0
  expect tab.count(css(".aiming .member")) == 7 and tab.count(css(".ruler")) == 1
  tab.click("Throw")
  expect tab.count(css(".member")) == 1 and tab.count(css(".ruler")) == 0
}
