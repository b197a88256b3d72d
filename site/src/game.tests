import test_tabs { css, open_tab, wait }
import ./helpers

with test_tabs

test "the sliders show the aim" {
  tab = open_tab("/")
  expect helpers.readings(tab) == ["45°", "65%", "none"]
  helpers.aim(tab, 85, 20, -120)
  expect helpers.readings(tab) == ["85°", "20%", "120°/s left"]
}

test "each slider runs between the limits of a throw" {
  tab = open_tab("/")
  ends = ["Angle", "Strength", "Spin"].map(slider => {
    "{tab.attribute(slider, "min") else ""} to {tab.attribute(slider, "max") else ""}"
  })

  expect ends == ["10 to 85", "20 to 100", "-120 to 120"]
}

test "a thrown umbrella opens at the top and releases two, and so on" {
  tab = open_tab("/")
  tab.click("Throw")

  // It leaves at 529 cm/s upward, so it takes 0.88 s to the top. Its children take 0.57 s more.
  wait(800ms)
  expect tab.count(css(".member")) == 1 and tab.count(css(".member.furled")) == 1
  wait(200ms)
  expect tab.count(css(".member.open")) == 1 and tab.count(css(".member.furled")) == 2
  wait(600ms)
  expect tab.count(css(".member.open")) == 3 and tab.count(css(".member.furled")) == 4
  wait(12s)
  expect tab.count(css(".member")) == 7 and tab.count(css(".member.open")) == 7
  expect tab.is_visible("Throw")
}

test "the first trail ends at the top of the flight" {
  tab = open_tab("/")
  helpers.throw_and_skip(tab, 30, 100, 0)

  // It climbs at 575 cm/s for 0.958 s, which takes it up 275.5 and along 954.4.
  trail = tab.attribute(css(".trail.generation-1"), "d") else ""
  expect trail.starts_with("M250 -240Q") and trail.ends_with(" 1204.4 -515.5")
}

test "an umbrella that hits the lamp stays shut and releases none" {
  tab = open_tab("/")
  helpers.choose_job(tab, 3)
  helpers.throw_and_skip(tab, 30, 80, 0)
  expect tab.count(css(".member")) == 1 and tab.count(css(".member.struck")) == 1
}

test "moving a slider doesn't disturb a throw that's in the air" {
  tab = open_tab("/")
  helpers.aim(tab, 30, 100, 0)
  tab.click("Throw")
  wait(300ms)
  tab.type("Strength", "20")
  tab.click("Skip")
  expect (tab.attribute(css(".trail.generation-1"), "d") else "").ends_with(" 1204.4 -515.5")
}

test "changing jobs ends a throw's playback, and choosing the same job doesn't" {
  tab = open_tab("/")
  tab.click("Throw")
  wait(1s)
  helpers.choose_job(tab, 1)
  expect tab.count(css(".member")) == 3
  helpers.choose_job(tab, 2)
  wait(12s)
  expect tab.count(css(".member")) == 0 and tab.is_visible("Throw")
}

test "a double click throws once, and doesn't skip" {
  tab = open_tab("/")
  tab.double_click(css("#throw"))
  wait(200ms)
  expect tab.count(css(".member")) == 1 and tab.is_visible("Skip")
}

test "the largest family plays through to its score" {
  set_time_limit(120s)
  tab = open_tab("/")
  helpers.choose_job(tab, 8)
  helpers.aim(tab, 23, 88, -10)
  tab.click("Throw")
  wait(12s)
  expect tab.count(css(".member.open")) == 31 and tab.count(css(".report")) == 1
}
