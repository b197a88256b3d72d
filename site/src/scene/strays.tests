import test_tabs { css, open_tab, role }
import ../helpers

with test_tabs

test "the right edge counts the open umbrellas that rest beyond it, but not before they land" {
  tab = open_tab("/?throw=barrows_60_100_60")
  tab.click("Throw")
  expect tab.count(css(".strays")) == 0
  tab.click("Skip")
  expect tab.is_visible("7 of 15 opened, sheltering")
  expect tab.texts(css(".strays.right")) == ["6"] and tab.count(css(".strays.left")) == 0
  expect tab.is_visible(role(:img, "6 open umbrellas beyond the right edge"))

  // To aim this high again, the camera pulls back far enough to show them.
  tab.type("Angle", "85")
  expect tab.count(css(".member.open")) == 7 and tab.count(css(".strays")) == 0
}

test "the left edge counts the open umbrellas that the wind has blown back" {
  tab = open_tab("/")
  helpers.choose_job(tab, 4)
  helpers.throw_and_skip(tab, 85, 100, 0)
  beyond = List.filled_by(15, i => {
    drawn = tab.attribute(css(":nth-child({i + 1} of .member.open) .umbrella"), "transform")
    helpers.figures(drawn)[0] < -60.0
  })

  expect beyond.has(true) and beyond.has(false)
  expect tab.texts(css(".strays.left")) == ["{beyond.count(it => it)}"]
}
