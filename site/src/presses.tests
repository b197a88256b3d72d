import test_tabs { BrowserTab, becomes_true, css, open_tab, wait }
import ./devices { desktop, open_on, phone, sideways_phone, tablet, tall_phone }
import ./helpers { open_editor, readings, throw_and_skip }
import ./pointers { Pointer, spot_in_picture, spot_on, usual_slip }
import ./rules/challenge_link { forged_with_posts, short_posts }
import ./rules/geometry { Vector }

with test_tabs

fn props(tab: BrowserTab) -> List<Text> { helpers.site(tab)[5..] }

test "a double click on a prop's ✕ removes just that prop" {
  tab = open_editor(:job_8)
  before = props(tab)
  Pointer { tab, is_finger: each(false, true) }.double_click(spot_on(tab, "Remove Post 2"))
  left = props(tab)
  expect left == [before[0]] + before[2..]
  expect left.map(prop => helpers.figures(prop)[0]) == [560.0, 1010.0, 1240.0, 1500.0]
  tab.reload()
  helpers.choose_yours(tab)
  expect props(tab) == left
}

test "three quick taps on a prop's ✕ remove just that prop" {
  tab = open_editor(:job_8, device: phone)
  before = props(tab)
  (finger, spot) = (Pointer { tab, is_finger: true }, spot_on(tab, "Remove Post 2"))
  for _ in 0..3 {
    finger.click(spot)
    wait(200ms)
  }

  expect props(tab).size == 4 and props(tab) == [before[0]] + before[2..]
}

test "a double click on Add adds just one prop" {
  tab = open_editor(:garden)
  before = props(tab)
  tab.double_click("Add")
  expect props(tab) == before + ["barrow translate(960 0)"]
    and tab.value("Barrow 3 place") == "9.60"
}

test "two clicks on a ✕ that are a second apart remove two props" {
  tab = open_editor(:job_8)
  (pointer, spot) = (Pointer { tab, is_finger: each(false, true) }, spot_on(tab, "Remove Post 2"))
  pointer.click(spot)
  wait(1s)
  pointer.click(spot)
  expect props(tab).map(prop => helpers.figures(prop)[0]) == [560.0, 1240.0, 1500.0]
}

test "a double click on Hint, Next job or Done doesn't aim" {
  tab = open_tab("/")
  throw_and_skip(tab, 45, 65, 0)
  tab.double_click("Hint")
  expect readings(tab) == ["53°", "65%", "25°/s right"]

  throw_and_skip(tab, 53, 77, 25)
  tab.double_click("Next job")
  expect tab.is_visible("The School Run") and readings(tab) == ["45°", "65%", "none"]

  helpers.choose_yours(tab)
  throw_and_skip(tab, 53, 77, 25)
  tab.click("Edit")
  wait(6s)
  tab.double_click("Done")
  expect readings(tab) == ["53°", "77%", "25°/s right"] and helpers.goals(tab).last() == "Best 99%"
}

test "a press somewhere else works at once" {
  tab = open_tab("/")
  throw_and_skip(tab, 45, 65, 0)
  pointer = Pointer { tab, is_finger: each(false, true) }
  pointer.click(spot_on(tab, "Hint"))
  pointer.click(spot_in_picture(tab, 861.0, 416.0))
  expect readings(tab) == ["30°", "80%", "25°/s right"]
}

// Each of the things to press that moves others about, or takes something off the screen.
table Control  | label: Str {
  hint         | "Hint"
  next_job     | "Next job"
  first_throw  | "Throw"
  throw        | "Throw"
  skip         | "Skip"
  slider       | "Spin"
  low_aim      | ""
  high_aim     | ""
  edit_site    | "Edit"
  done         | "Done"
  add          | "Add"
  remove       | "Remove Post 1"
  help         | "How to play"
  back_to_work | "Back to work"
  ask_to_copy  | "Copy to Yours"
  agree        | "Copy"
  decline      | "Cancel"
  dismiss      | "Dismiss"
}

fn get_ready_for(tab: BrowserTab, control: Control) -> Vector {
  if control is :edit_site | :done | :add | :remove { helpers.choose_yours(tab) }
  match control {
    :hint | :next_job | :throw | :slider | :low_aim | :dismiss => throw_and_skip(tab, 45, 65, 0)
    :skip => tab.click("Throw")
    :done | :add | :remove => tab.click("Edit")
    :back_to_work => tab.click("How to play")
    :agree | :decline => tab.click("Copy to Yours")
    :first_throw | :high_aim | :edit_site | :help | :ask_to_copy => {}
  }

  if control == :dismiss { tab.click("Hint") }
  if control is :throw | :slider | :low_aim { helpers.scroll_down(tab) } else { wait(1s) }
  match control {
    :slider => spot_on(tab, control.label) + Vector { x: 40.0 }
    :low_aim => spot_in_picture(tab, 861.0, 300.0)
    :high_aim => spot_in_picture(tab, 700.0, 770.0)
    else => spot_on(tab, control.label)
  }
}

test "a double click or a double tap leaves the page and its focus just as a single one does" {
  set_time_limit(120s)
  device = each(desktop, phone)
  control = Control.all[each(0..Control.all.size)]
  var pages = List<(Text, Text?)>()
  for is_double in [false, true] {
    tab = open_on(device, browser: "{is_double}")
    (pointer, spot) = (Pointer { tab, is_finger: device.has_touch }, get_ready_for(tab, control))
    if is_double { pointer.double_click(spot) } else { pointer.click(spot) }
    pages.push((tab.screen(), tab.attribute(css(":focus"), "id")))
    tab.close()
  }

  expect pages[1] == pages[0]
}

test "quick presses all count on something that the first one left as it was" {
  tab = open_tab("/")
  pointer = Pointer { tab, is_finger: each(false, true) }

  // Both taps are on the same part of the icon. README.md's known limits say why that matters.
  pointer.double_click(spot_on(tab, "Sound"), gap: 150ms, slip: Vector { x: 4.0, y: -3.0 })
  expect tab.stored(:local, "sound") is not none
    and tab.attribute("Sound", "aria-pressed") == "true"

  spot = spot_in_picture(tab, 500.0, 600.0)
  pointer.click(spot)
  pointer.press(spot)
  pointer.move_to(spot_in_picture(tab, 861.0, 416.0))
  pointer.release()
  expect readings(tab) == ["30°", "80%", "none"]
}

test "a tap that comes after some typing isn't the second half of a double tap" {
  tab = open_editor(:job_8, device: phone)
  tab.tap("Remove Post 2")
  tab.press("shift")
  tab.tap("Remove Sign 2")
  expect props(tab).size == 3
}

fn throw_button() -> Text { css("#throw") }

fn is_in_flight(tab: BrowserTab) -> Bool {
  tab.texts(throw_button()) == ["Skip"] and tab.count(css(".report")) == 0
}

fn shows_a_report(tab: BrowserTab) -> Bool {
  tab.texts(throw_button()) == ["Throw"] and tab.count(css(".report")) == 1
}

// Whether the report is that of 45/65/0 on The Garden Path, with nothing in the air.
fn shows_first_report(tab: BrowserTab) -> Bool {
  shows_a_report(tab) and helpers.score(tab) == ["70% dry", "4.61 m"]
}

test "a double tap on Throw makes one throw, which plays through to its report" {
  set_time_limit(120s)
  (device, is_yours) = each(
    (phone, false),
    (tall_phone, false),
    (sideways_phone, false),
    (tablet, false),
    (phone, true),
  )
  tab = open_on(device)
  if is_yours { helpers.choose_yours(tab) }
  Pointer { tab, is_finger: true }.double_click(spot_on(tab, "Throw"))
  expect is_in_flight(tab) and tab.count(css(".member")) == 1
  tab.set_frame_rate(10)
  wait(15s)
  expect shows_first_report(tab)
}

test "a double tap on Skip shows the report, which stays" {
  tab = open_on(phone)
  finger = Pointer { tab, is_finger: true }
  tab.tap("Throw")
  wait(2s)
  finger.double_click(spot_on(tab, "Skip"))
  expect shows_first_report(tab)
  wait(3s)
  expect shows_first_report(tab)
}

test "a double tap on Skip doesn't make the throw that was lined up during the flight" {
  tab = open_on(phone)
  finger = Pointer { tab, is_finger: true }
  tab.tap("Throw")
  helpers.aim(tab, 53, 77, 25)
  wait(2s)
  finger.double_click(spot_on(tab, "Skip"))
  expect shows_first_report(tab)
  tab.reload()
  helpers.choose_job(tab, 1)
  expect helpers.goals(tab).last() == "Best 70%" and readings(tab) == ["45°", "65%", "none"]
}

test "a double tap on Throw puts the report away, at the page's top or its foot" {
  tab = open_on(phone)
  finger = Pointer { tab, is_finger: true }
  throw_and_skip(tab, 45, 65, 0)
  helpers.scroll_down(tab, pixels: each(-2000.0, 2000.0))
  finger.double_click(spot_on(tab, "Throw"))
  expect is_in_flight(tab)
}

test "a tap on Skip counts unless it's within half a second and 24 pixels of the one on Throw" {
  (gap, pixels, counts) = each((400ms, 20.0, false), (200ms, 100.0, true))
  tab = open_on(phone)
  finger = Pointer { tab, is_finger: true }
  finger.double_click(spot_on(tab, "Throw"), gap: gap, slip: Vector { x: pixels })
  expect if counts { shows_first_report(tab) } else { is_in_flight(tab) }
}

test "taps that are a second apart throw, skip and throw again" {
  tab = open_on(phone)
  finger = Pointer { tab, is_finger: true }
  spot = spot_on(tab, "Throw")
  finger.double_click(spot, gap: 1s, slip: Vector {})
  expect shows_first_report(tab)
  wait(1s)
  finger.click(spot)
  expect is_in_flight(tab)
}

test "a mouse's double click throws or skips once, and two quick presses of T do both" {
  tab = open_on(desktop)
  tab.double_click("Throw")
  expect is_in_flight(tab)
  wait(2s)
  tab.double_click("Skip")
  expect shows_first_report(tab)
  tab.press("t")
  expect is_in_flight(tab)
  tab.press("t")
  expect shows_first_report(tab)
}

// Where a first tap is from the button's middle, how soon the second comes, and how far from it.
// They reach the limits of a double tap, and go from the button's icon, and over its edges.
const double_taps = [
  (Vector {}, 0ms, Vector {}),
  (Vector {}, 490ms, Vector { x: 23.0 }),
  (Vector { x: -28.0 }, 200ms, Vector { x: 16.0, y: 16.0 }),
  (Vector { y: -20.0 }, 200ms, Vector { y: -23.0 }),
]

test "any double tap throws just once or skips just once, in any window, on any tab, at any scroll" {
  set_time_limit(120s)
  tab = open_on(each(phone, tall_phone, sideways_phone, tablet))
  tab.set_frame_rate(5)
  tab.visit("/?challenge={forged_with_posts(short_posts(1))}")
  helpers.choose_job(tab, each(1, 9, 10))
  finger = Pointer { tab, is_finger: true }
  for scroll in [-2000.0, 2000.0] {
    for (start, gap, slip) in double_taps {
      helpers.scroll_down(tab, pixels: scroll)
      finger.double_click(spot_on(tab, "Throw") + start, gap: gap, slip: slip)
      expect is_in_flight(tab)
      helpers.scroll_down(tab, pixels: scroll)
      finger.double_click(spot_on(tab, "Skip") + start, gap: gap, slip: slip)
      expect shows_a_report(tab)
    }
  }

  expect readings(tab) == ["45°", "65%", "none"]
}

test "a tap that's just too late or too far to be a second one counts, on Skip and on Throw" {
  (gap, pixels) = each((510ms, 0.0), (0ms, 25.0), (200ms, -25.0))
  tab = open_on(phone)
  finger = Pointer { tab, is_finger: true }
  spot = spot_on(tab, "Throw")
  finger.double_click(spot, gap: gap, slip: Vector { x: pixels })
  expect shows_first_report(tab)
  wait(1s)
  finger.click(spot)
  wait(1s)
  finger.double_click(spot, gap: gap, slip: Vector { x: pixels })
  expect is_in_flight(tab) and tab.count(css(".member")) == 1
}

test "a double tap on Skip throws nothing, even if the rain ends under its first tap" {
  tab = open_on(phone)
  finger = Pointer { tab, is_finger: true }
  tab.tap("Throw")
  helpers.aim(tab, 53, 77, 25)
  spot = spot_on(tab, "Skip")
  expect becomes_true(15s, () => tab.count(css(".raining")) == 1)
  wait(2100ms)
  expect is_in_flight(tab)
  finger.press(spot)
  wait(120ms)
  expect shows_first_report(tab)
  finger.release()
  wait(200ms)
  finger.click(spot + usual_slip)
  expect shows_first_report(tab) and helpers.goals(tab).last() == "Best 70%"
}

test "a tap or a double tap does what the button said as the finger came down, or nothing" {
  (label, is_overtaken, is_double) = (each("Throw", "Skip"), each(false, true), each(false, true))
  tab = open_on(phone)
  finger = Pointer { tab, is_finger: true }
  if label == "Skip" { tab.click("Throw") }
  wait(1s)
  spot = spot_on(tab, label)
  finger.press(spot)
  wait(100ms)
  if is_overtaken { tab.press("t") }
  finger.release()
  wait(200ms)
  if is_double { finger.click(spot + usual_slip) }
  expect if label == "Skip" { shows_first_report(tab) } else { is_in_flight(tab) }

  // The next tap is a new one, whatever became of these.
  wait(1s)
  finger.click(spot)
  expect if label == "Skip" { is_in_flight(tab) } else { shows_first_report(tab) }
}
