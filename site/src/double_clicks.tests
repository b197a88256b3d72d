import test_tabs { BrowserTab, css, open_tab, wait }
import ./helpers { Pointer, readings, spot_in_picture, spot_on, throw_and_skip }
import ./rules/geometry { Vector }

with test_tabs

fn edit_job_8(tab: BrowserTab) {
  helpers.choose_job(tab, 8)
  helpers.copy_to_yours(tab)
  tab.click("Edit")
}

fn props(tab: BrowserTab) -> List<Text> { helpers.site(tab)[5..] }

test "a double click on a prop's ✕ removes just that prop" {
  tab = open_tab("/")
  edit_job_8(tab)
  before = props(tab)
  Pointer { tab, is_finger: each(false, true) }.double_click(spot_on(tab, "Remove Post 2"))
  left = props(tab)
  expect left == [before[0]] + before[2..]
  expect left.map(prop => helpers.figures(prop)[0]) == [560.0, 1010.0, 1240.0, 1500.0]
  tab.reload()
  helpers.choose_yours(tab)
  expect props(tab) == left
}

test "two clicks on a ✕ that are a second apart remove two props" {
  tab = open_tab("/")
  edit_job_8(tab)
  (pointer, spot) = (Pointer { tab, is_finger: each(false, true) }, spot_on(tab, "Remove Post 2"))
  pointer.click(spot)
  wait(1s)
  pointer.click(spot)
  expect props(tab).map(prop => helpers.figures(prop)[0]) == [560.0, 1240.0, 1500.0]
}

test "a double click on Hint, Next job or Done doesn't aim" {
  tab = open_tab("/")
  throw_and_skip(tab, 45, 65, 0)
  tab.double_click("Hint")
  expect readings(tab) == ["53°", "65%", "25°/s right"]

  throw_and_skip(tab, 53, 77, 25)
  tab.double_click("Next job")
  expect tab.is_visible("The School Run") and readings(tab) == ["45°", "65%", "none"]

  helpers.choose_yours(tab)
  throw_and_skip(tab, 53, 77, 25)
  tab.click("Edit")
  wait(6s)
  tab.double_click("Done")
  expect readings(tab) == ["53°", "77%", "25°/s right"] and helpers.goals(tab).last() == "Best 99%"
}

test "a press somewhere else works at once" {
  tab = open_tab("/")
  throw_and_skip(tab, 45, 65, 0)
  pointer = Pointer { tab, is_finger: each(false, true) }
  pointer.click(spot_on(tab, "Hint"))
  pointer.click(spot_in_picture(tab, 861.0, 416.0))
  expect readings(tab) == ["30°", "80%", "25°/s right"]
}

// Each of the things to press that moves others about, or takes something off the screen.
table Control  | label: Str {
  hint         | "Hint"
  next_job     | "Next job"
  throw        | "Throw"
  slider       | "Spin"
  low_aim      | ""
  high_aim     | ""
  edit_site    | "Edit"
  done         | "Done"
  add          | "Add"
  remove       | "Remove Post 1"
  help         | "How to play"
  back_to_work | "Back to work"
  ask_to_copy  | "Copy to Yours"
  agree        | "Copy"
  decline      | "Cancel"
  dismiss      | "Dismiss"
}

fn get_ready_for(tab: BrowserTab, control: Control) -> Vector {
  if control is :edit_site | :done | :add | :remove { helpers.choose_yours(tab) }
  match control {
    :hint | :next_job | :throw | :slider | :low_aim | :dismiss => throw_and_skip(tab, 45, 65, 0)
    :done | :add | :remove => tab.click("Edit")
    :back_to_work => tab.click("How to play")
    :agree | :decline => tab.click("Copy to Yours")
    :high_aim | :edit_site | :help | :ask_to_copy => {}
  }

  if control == :dismiss { tab.click("Hint") }
  if control is :throw | :slider | :low_aim { helpers.scroll_down(tab) } else { wait(1s) }
  match control {
    :slider => spot_on(tab, control.label) + Vector { x: 40.0 }
    :low_aim => spot_in_picture(tab, 861.0, 300.0)
    :high_aim => spot_in_picture(tab, 700.0, 770.0)
    else => spot_on(tab, control.label)
  }
}

test "a double click or a double tap leaves the page and its focus just as a single one does" {
  set_time_limit(120s)
  (width, height, is_finger) = each((1280, 800, false), (390, 664, true))
  control = Control.all[each(0..Control.all.size)]
  var pages = List<(Text, Text?)>()
  for is_double in [false, true] {
    tab = helpers.open_device(width, height, is_finger, browser: "{is_double}")
    (pointer, spot) = (Pointer { tab, is_finger }, get_ready_for(tab, control))
    if is_double { pointer.double_click(spot) } else { pointer.click(spot) }
    pages.push((tab.screen(), tab.attribute(css(":focus"), "id")))
    tab.close()
  }

  expect pages[1] == pages[0]
}

test "quick presses all count on something that the first one left as it was" {
  tab = open_tab("/")
  pointer = Pointer { tab, is_finger: each(false, true) }
  pointer.double_click(spot_on(tab, "Sound"))
  expect tab.stored(:local, "sound") is not none
    and tab.attribute("Sound", "aria-pressed") == "true"

  spot = spot_in_picture(tab, 500.0, 600.0)
  pointer.click(spot)
  pointer.press(spot)
  pointer.move_to(spot_in_picture(tab, 861.0, 416.0))
  pointer.release()
  expect readings(tab) == ["30°", "80%", "none"]
}

test "a tap that comes after some typing isn't the second half of a double tap" {
  tab = helpers.open_device(390, 664, true)
  edit_job_8(tab)
  tab.tap("Remove Post 2")
  tab.press("shift")
  tab.tap("Remove Sign 2")
  expect props(tab).size == 3
}
