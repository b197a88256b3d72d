import test_tabs { css, open_tab }
import ./helpers

with test_tabs

test "the keys nudge the aim, and stop at its limits" {
  tab = open_tab("/")
  for key in ["w", "w", "s", "a", "a", "a", "d", "q", "q", "e"] { tab.press(key) }
  expect helpers.readings(tab) == ["46°", "63%", "5°/s left"]
  helpers.aim(tab, 85, 20, 118)
  for key in ["w", "a", "e"] { tab.press(key) }
  expect helpers.readings(tab) == ["85°", "20%", "120°/s right"]
}

test "T throws, and then skips" {
  tab = open_tab("/")
  tab.press("t")
  expect tab.is_visible("Skip")
  tab.press("t")
  expect tab.count(css(".report")) == 1
}

test "the keys do nothing while the rules are open" {
  tab = open_tab("/")
  tab.click("How to play")
  expect tab.is_visible("One very odd umbrella")
  tab.press("t")
  tab.click("Back to work")
  expect not tab.is_visible("One very odd umbrella") and tab.is_visible("Throw")
}
