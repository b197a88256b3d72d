import test_tabs { BrowserTab, css, open_blank_tab, open_tab, role }
import ../helpers

with test_tabs

// Moves the pointer to a point of the site, which is given in centimeters.
fn point_to(tab: BrowserTab, x: F64, y: F64) {
  tab.point_at(role(:img, "The building site"), x, -y)
}

test "dragging chooses where it opens, and stops when the pointer is let go" {
  tab = open_tab("/")
  tab.type("Spin", "10")
  point_to(tab, 500.0, 600.0)
  expect helpers.readings(tab) == ["45°", "65%", "10°/s right"]
  tab.pointer_down()

  // At 30° and 920 cm/s it climbs 176 cm, and goes 611 along.
  point_to(tab, 861.0, 416.0)
  tab.pointer_up()
  point_to(tab, 500.0, 600.0)
  expect helpers.readings(tab) == ["30°", "80%", "10°/s right"]
  expect tab.attribute(css(".knob"), "transform") == "translate(860.8 -416.3)"
  tab.press("space")
  expect tab.is_visible("Skip")
}

test "pressing on the picture during a flight changes nothing" {
  tab = open_tab("/")
  tab.click("Throw")
  point_to(tab, 861.0, 416.0)
  tab.pointer_down()
  tab.pointer_up()
  expect helpers.readings(tab) == ["45°", "65%", "none"]
}

test "the sights warn of a strike, and of a rib that points down" {
  tab = open_tab("/")
  expect tab.count(css(".tip")) == 1
    and tab.count(css(".rib")) == 2
    and tab.count(css(".diving")) == 0
  tab.type("Spin", "60")
  expect tab.count(css(".tip")) == 0 and tab.count(css(".diving")) == 1
  helpers.choose_job(tab, 3)
  helpers.aim(tab, 30, 80, 0)
  expect tab.count(css(".blocked")) == 1 and tab.count(css(".rib")) == 0
}

fn is_zoomed_out(tab: BrowserTab) -> Bool {
  (tab.attribute(css(".world"), "style") else "").contains("scale: 0.")
}

test "the camera pulls back for a high aim, but not in the middle of a drag" {
  tab = open_tab("/")
  point_to(tab, 700.0, 780.0)
  tab.pointer_down()
  expect not is_zoomed_out(tab)
  tab.pointer_up()
  expect is_zoomed_out(tab)
}

test "the camera pulls back for a high throw, and returns" {
  tab = open_tab("/")
  helpers.aim(tab, 45, 85, 0)
  expect not is_zoomed_out(tab)
  tab.click("Throw")
  expect is_zoomed_out(tab)
  tab.click("Skip")
  expect not is_zoomed_out(tab)
}

test "a finger aims too" {
  tab = open_blank_tab()
  tab.add_touch_screen()
  tab.visit("/")
  tab.finger_down(role(:img, "The building site"), 500.0, -600.0)
  tab.finger_move(role(:img, "The building site"), 861.0, -416.0)
  tab.finger_up()
  expect helpers.readings(tab) == ["30°", "80%", "none"]
}
