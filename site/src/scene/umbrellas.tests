import test_tabs { css, open_tab }
import ../helpers { figures }

with test_tabs

test "the star of an umbrella that hit the sign is on the sign, and another's is on the ground" {
  tab = open_tab("/")
  helpers.choose_job(tab, 5)
  helpers.throw_and_skip(tab, 60, 100, 60)
  expect tab.count(css(".bonk")) == 2
  stars = [1, 2].map(n => figures(tab.attribute(css(":nth-child({n} of .touch)"), "transform")))

  // The sign is 3.30 m high, and runs from 14.35 to 15.65 m.
  expect stars.count(at => 1435.0 <= at[0] <= 1565.0 and at[1] == -330.0) == 1
  expect stars.count(at => at[1] == 0.0) == 1
}
