import test_tabs { BrowserTab, css, open_tab }
import ../devices { Device, open_on, phone, sideways_phone, tall_phone, touch_screen }
import ../helpers
import ../pointers { Pointer, picture, spot_in_picture, two_fingers }
import ../rules/geometry { Vector }

with test_tabs

test "dragging chooses where the umbrella opens, and stops when the pointer is let go" {
  tab = open_tab("/")
  mouse = Pointer { tab }
  tab.type("Spin", "10")
  mouse.move_on_site(500.0, 600.0)
  expect helpers.readings(tab) == ["45°", "65%", "10°/s right"]
  mouse.press_on_site(500.0, 600.0)

  // At 30° and 920 cm/s it climbs 176 cm, and goes 611 along.
  mouse.move_on_site(861.0, 416.0)
  mouse.release()
  mouse.move_on_site(500.0, 600.0)
  expect helpers.readings(tab) == ["30°", "80%", "10°/s right"]
  expect tab.attribute(css(".knob"), "transform") == "translate(860.8 -416.3)"
  tab.press("space")
  expect tab.is_visible("Skip")
}

test "pressing on the picture during a flight changes nothing" {
  tab = open_tab("/")
  mouse = Pointer { tab }
  tab.click("Throw")
  mouse.press_on_site(861.0, 416.0)
  mouse.release()
  expect helpers.readings(tab) == ["45°", "65%", "none"]
}

test "the sights warn of a strike, and of a rib that points down" {
  tab = open_tab("/")
  expect tab.count(css(".tip")) == 1
    and tab.count(css(".rib")) == 2
    and tab.count(css(".diving")) == 0
  tab.type("Spin", "60")
  expect tab.count(css(".tip")) == 0 and tab.count(css(".diving")) == 1
  helpers.choose_job(tab, 3)
  helpers.aim(tab, 30, 80, 0)
  expect tab.count(css(".blocked")) == 1 and tab.count(css(".rib")) == 0

  // Here only the shaft would hit the lamp, and the shut umbrella is drawn to show that.
  helpers.aim(tab, 47, 83, 25)
  expect tab.count(css(".blocked")) == 1 and tab.count(css(".sights .ghost")) == 1
}

fn is_zoomed_out(tab: BrowserTab) -> Bool {
  (tab.attribute(css(".world"), "style") else "").contains("scale: 0.")
}

test "the camera pulls back for a high aim, but not in the middle of a drag" {
  tab = open_tab("/")
  mouse = Pointer { tab }
  mouse.press_on_site(700.0, 780.0)
  expect not is_zoomed_out(tab)
  mouse.release()
  expect is_zoomed_out(tab)
}

test "the camera pulls back for a high throw, and returns" {
  tab = open_tab("/")
  helpers.aim(tab, 45, 85, 0)
  expect not is_zoomed_out(tab)
  tab.click("Throw")
  expect is_zoomed_out(tab)
  tab.click("Skip")
  expect not is_zoomed_out(tab)
}

test "a finger's drag aims the throw" {
  tab = open_on(touch_screen)
  finger = Pointer { tab, is_finger: true }
  finger.press_on_site(500.0, 600.0)
  finger.move_on_site(861.0, 416.0)
  finger.release()
  expect helpers.readings(tab) == ["30°", "80%", "none"]
}

// Puts a finger down, and slides it to where a throw at 30° and 80% opens.
fn start_dragging(finger: Pointer) {
  finger.press_on_site(500.0, 600.0)
  finger.move_on_site(861.0, 416.0)
  expect helpers.readings(finger.tab)[..2] == ["30°", "80%"]
}

test "a drag that the browser cancels puts the aim back, and is over" {
  tab = open_on(touch_screen)
  finger = Pointer { tab, is_finger: true }
  helpers.aim(tab, 70, 50, 10)
  start_dragging(finger)
  tab.cancel_touch()
  expect helpers.readings(tab) == ["70°", "50%", "10°/s right"]

  // The camera is free again.
  tab.type("Strength", "100")
  expect is_zoomed_out(tab)
}

test "a canceled drag goes back to where the last one ended" {
  tab = open_on(touch_screen)
  finger = Pointer { tab, is_finger: true }
  start_dragging(finger)
  finger.release()
  finger.press_on_site(500.0, 600.0)
  expect helpers.readings(tab)[0] == "71°"
  tab.cancel_touch()
  expect helpers.readings(tab) == ["30°", "80%", "none"]
}

// The browser takes two fingers for a pinch, and cancels them, only if the first hasn't yet moved.
test "a pinch leaves the aim as it was before the first finger" {
  tab = open_on(touch_screen)
  (finger, second) = two_fingers(tab)
  finger.press_on_site(500.0, 600.0)
  second.press_on_site(1000.0, 400.0)
  expect helpers.readings(tab)[0] == "23°"
  second.move_on_site(1600.0, 200.0)
  expect helpers.readings(tab) == ["45°", "65%", "none"]
}

test "a second finger takes a drag over, and canceling that undoes both" {
  tab = open_on(touch_screen)
  (finger, second) = two_fingers(tab)
  start_dragging(finger)
  second.press_on_site(1000.0, 400.0)
  finger.move_on_site(500.0, 600.0)
  finger.release()
  expect helpers.readings(tab)[0] == "23°"
  tab.cancel_touch()
  expect helpers.readings(tab) == ["45°", "65%", "none"]
}

test "canceling a drag doesn't disturb a throw that was made during it" {
  tab = open_on(touch_screen)
  finger = Pointer { tab, is_finger: true }
  start_dragging(finger)
  tab.press("t")
  tab.cancel_touch()
  expect helpers.readings(tab) == ["45°", "65%", "none"]
  tab.click("Skip")
  expect (tab.attribute(css(".trail.generation-1"), "d") else "").ends_with(" 860.8 -416.3")
}

test "a canceled drag doesn't carry one job's aim over to another" {
  tab = open_on(touch_screen)
  finger = Pointer { tab, is_finger: true }
  helpers.aim(tab, 70, 50, 10)
  start_dragging(finger)
  tab.press_in(css("[role=tab]:nth-child(1)"), "right")
  expect tab.is_visible("The School Run") and helpers.readings(tab) == ["45°", "65%", "none"]
  tab.cancel_touch()
  expect helpers.readings(tab) == ["45°", "65%", "none"]
}

test "pinching to look closer at a score leaves its report and its pocks" {
  tab = open_on(touch_screen)
  (finger, second) = two_fingers(tab)
  helpers.throw_and_skip(tab, 45, 80, 0)
  pocks = tab.count(css(".pock"))
  finger.press_on_site(800.0, 200.0)
  second.press_on_site(1000.0, 200.0)
  second.move_on_site(1600.0, 200.0)
  expect tab.count(css(".report")) == 1 and tab.count(css(".pock")) == pocks > 0
}

type Start = fresh | aimed | in_the_air | scored | aiming_again

test "a touch that the browser cancels leaves the whole page as it was" {
  (start, is_pinch) =
    (each(Start.fresh, :aimed, :in_the_air, :scored, :aiming_again), each(false, true))
  tab = open_on(touch_screen)
  (finger, second) = two_fingers(tab)
  if start != :fresh { helpers.aim(tab, 45, 80, 0) }
  if start is :in_the_air | :scored | :aiming_again { tab.click("Throw") }
  if start is :scored | :aiming_again { tab.click("Skip") }
  if start == :aiming_again { tab.type("Angle", "50") }
  before = (tab.screen(), tab.attribute(css(".stage"), "class"), tab.count(css(".pock")))

  finger.press_on_site(800.0, 200.0)
  if is_pinch {
    second.press_on_site(1000.0, 200.0)
    second.move_on_site(1600.0, 200.0)
  } else {
    finger.move_on_site(1200.0, 500.0)
    tab.cancel_touch()
  }

  expect (tab.screen(), tab.attribute(css(".stage"), "class"), tab.count(css(".pock"))) == before
}

test "canceling a drag doesn't disturb the report of a throw that was made during it" {
  tab = open_on(touch_screen)
  finger = Pointer { tab, is_finger: true }
  if each(false, true) { helpers.throw_and_skip(tab, 85, 30, 0) }
  start_dragging(finger)
  tab.press("t")
  tab.press("t")
  figures = tab.texts(css(".report dd"))
  tab.cancel_touch()
  expect figures.size == 4 and tab.texts(css(".report dd")) == figures
}

test "on a phone that's scrolled down to the report, a drag aims where the finger is" {
  set_time_limit(120s)
  (device, is_canceled) = (each(tall_phone, phone), each(false, true))
  tab = open_on(device)
  helpers.throw_and_skip(tab, 45, 65, 0)
  helpers.scroll_down(tab)
  box = tab.bounding_box(picture())
  (finger, spot) = (Pointer { tab, is_finger: true }, spot_in_picture(tab, 716.0, 473.0))
  finger.press(spot)
  expect helpers.readings(tab) == ["45°", "65%", "none"] and tab.bounding_box(picture()) == box
  finger.move_to(spot + Vector { x: 20.0 })
  if is_canceled {
    tab.cancel_touch()
    expect helpers.readings(tab) == ["45°", "65%", "none"] and tab.is_visible("70% dry")
    expect tab.bounding_box(picture()) == box
  } else {
    finger.release()
    expect helpers.readings(tab) == ["40°", "72%", "none"]
  }
}

test "a mouse aims where it points, when the page is scrolled to a report under the controls" {
  tab = open_tab("/")
  helpers.choose_job(tab, 7)
  helpers.copy_to_yours(tab)
  tab.click("Edit")
  helpers.add_prop(tab, "Post", "5", height: "2")
  tab.click("Done")
  helpers.throw_and_skip(tab, 59, 90, 0)
  helpers.scroll_down(tab)
  box = tab.bounding_box(picture())
  (mouse, spot) = (Pointer { tab }, spot_in_picture(tab, 861.0, 416.0))
  mouse.press(spot)
  expect tab.bounding_box(picture()) == box
  mouse.move_to(spot + Vector { x: 2.0 })
  mouse.release()
  expect helpers.readings(tab) == ["30°", "80%", "none"]
}

type Scene = after_a_report | after_a_key_throw | with_a_number_typed | with_a_reason

// Scrolls until the picture's top third is out of the window, or else to the foot of the page.
fn scroll_into_picture(tab: BrowserTab) {
  box = tab.bounding_box(picture())
  helpers.scroll_down(tab, pixels: box.y + box.height / 3.0)
}

test "the picture stays where it is from press to release, whatever changes round it" {
  set_time_limit(120s)
  device = each(
    Device { width: 320, height: 568, has_touch: true },
    sideways_phone,
    Device { width: 360, height: 740 },
    Device { width: 910, height: 740 },
  )

  scene = each(Scene.after_a_report, :after_a_key_throw, :with_a_number_typed, :with_a_reason)
  is_editing = scene is :with_a_number_typed | :with_a_reason
  tab = open_on(device)
  helpers.choose_yours(tab)
  if is_editing { tab.click("Edit") }
  match scene {
    :after_a_report => helpers.throw_and_skip(tab, 45, 65, 0)
    :after_a_key_throw => {}
    :with_a_number_typed => tab.type("Wind, m/s", "0.5")
    :with_a_reason => helpers.enter(tab, "Rain, cm/m", "80")
  }

  // The drag begins on the post's top knob, and goes to where a throw at 30° and 80% opens.
  scroll_into_picture(tab)
  box = tab.bounding_box(picture())
  pointer = Pointer { tab, is_finger: device.has_touch }
  pointer.press(spot_in_picture(tab, 520.0, 130.0))
  expect tab.bounding_box(picture()) == box
  pointer.move_to(spot_in_picture(tab, 861.0, 416.0))
  expect tab.bounding_box(picture()) == box
  if scene == :after_a_key_throw {
    for _ in 0..2 { tab.press("t") }
    expect tab.count(css(".report")) == 1 and tab.bounding_box(picture()) == box
  }

  pointer.release()
  if is_editing {
    expect tab.value("Post 1 height").to_float() == 4.2
  } else {
    expect helpers.readings(tab) == ["30°", "80%", "none"]
  }
}
