import test_tabs { css, open_tab, wait }
import ./devices { Device, open_on }
import ./helpers { choose_job, throw_and_skip }
import ./rules/challenge_link { forged_with_posts, short_posts }

with test_tabs

test "the page opens on the first job" {
  tab = open_tab("/")
  expect tab.texts(css(".briefing h2")) == ["The Garden Path"]
  expect tab.texts(css(".facts li"))
    == ["6.50 m of path", "7 umbrellas", "No wind", "Rain 20 cm/m ↘"]
}

test "choosing a job draws its path and its props, and gives its weather" {
  tab = open_tab("/")
  choose_job(tab, 4)
  expect tab.texts(css(".facts li"))
    == ["9.50 m of path", "15 umbrellas", "Wind 0.75 m/s ←", "Rain 50 cm/m ↙"]
  expect tab.attribute(css(".concrete"), "x") == "450"
  expect tab.attribute(css(".concrete"), "width") == "950"
  expect tab.count(css(".post")) == 3
  expect tab.attribute(css(".barrow"), "transform") == "translate(1080 0)"
}

test "the page fits a phone, report and all" {
  tab = open_tab("/")
  tab.resize(340, 700)
  throw_and_skip(tab, 22, 80, 0)
  expect tab.is_visible("Next job") and not tab.overflows_horizontally(css("html"))
}

test "nothing that a person does at random breaks the page" {
  set_time_limit(120s)
  tab = open_tab("/")
  tab.set_frame_rate(5)
  tab.run_random_steps(80)
}

// Phones both ways up, a tablet, laptops and a desktop.
const windows = [
  (340, 600), (390, 660), (667, 320), (844, 340), (932, 370), (768, 950), (1024, 600), (1366, 650),
  (1280, 800), (1920, 950),
]

test "in any window, a notice covers none of the controls" {
  (width, height) = windows[each(0..windows.size)]
  tab = open_on(Device { width, height }, address: "/?throw=detour_60_83_-20")
  wait(1s)
  notice = tab.bounding_box(css(".toast"))
  expect 0.0 <= notice.y and notice.y + notice.height <= F64(height)
  for control in tab.bounding_boxes(css(".masthead button, .job button, input")) {
    expect not notice.overlaps(control)
  }
}

test "on a phone that's on its side, the picture doesn't fill the window" {
  expect open_on(Device { width: 667, height: 320 }).bounding_box(css(".stage")).height < 320.0
}

// A finger can't scroll the page by the picture, so it also needs what's left of the window.
test "in any window, the whole picture and Throw can be seen together" {
  (width, height) = windows[each(0..windows.size)]
  tab = open_on(Device { width, height })
  (picture, throw) = (tab.bounding_box(css(".stage")), tab.bounding_box(css("#throw")))
  expect throw.y + throw.height - picture.y <= F64(height)
  expect not tab.overflows_horizontally(css("html"))
}

test "in any window, a challenge and the editor fit, and the notices cover none of the controls" {
  (width, height) = windows[each(0..windows.size)]
  tab = open_on(
    Device { width, height },
    address: "/?challenge={forged_with_posts(short_posts(6))}",
  )
  tab.click("Share")
  wait(1s)
  notice = tab.bounding_box(css(".toast"))
  expect not tab.bounding_boxes(css(".masthead button, .job button")).any(it => it.overlaps(notice))
  expect not tab.overflows_horizontally(css("[role=tablist]"))

  helpers.copy_to_yours(tab)
  tab.click("Edit")
  expect not tab.overflows_horizontally(css("html"))

  // The reason is in sight even from the last of the fields.
  tab.click("Add")
  reason = tab.bounding_box(css(".refusal"))
  expect reason.height > 0.0 and 0.0 <= reason.y and reason.y + reason.height <= F64(height)
}

test "in any window, No spin is beside Share, and clear of the notices" {
  (width, height) = windows[each(0..windows.size)]
  tab = open_on(Device { width, height })
  helpers.choose_yours(tab)
  throw_and_skip(tab, 53, 77, 25)
  tab.click("No spin")
  share = css(".briefing button", text: "Share")
  tab.click(share)
  wait(1s)
  (button, box) = (tab.bounding_box(share), tab.bounding_box(css(".site-tools label")))
  expect 0.0 < box.x - (button.x + button.width) < 20.0
  expect (box.y + box.height / 2.0 - button.y - button.height / 2.0).abs() < 1.0
  expect not tab.bounding_box(css(".toast")).overlaps(box)
  expect not tab.overflows_horizontally(css("html"))
}

test "nothing that a person does at random from the editor breaks the page" {
  set_time_limit(120s)
  tab = open_tab("/?challenge={forged_with_posts(short_posts(1))}")
  tab.set_frame_rate(5)
  helpers.choose_yours(tab)
  tab.click("Edit")
  tab.run_random_steps(40)
}

test "in any window, each dialog opens with its heading in view" {
  (width, height) = windows[each(0..windows.size)]
  tab = open_on(Device { width, height })
  for opener in ["How to play", "Copy to Yours"] {
    tab.click(opener)
    (box, heading) = (tab.bounding_box(css("dialog")), tab.bounding_box(css("dialog h2")))
    expect 0.0 <= box.y <= heading.y and heading.y + heading.height <= F64(height)
    tab.press("escape")
  }
}
