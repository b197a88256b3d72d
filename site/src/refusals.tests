import test_tabs { BrowserTab, css, wait }
import ./devices { Device, desktop, phone, sideways_phone }
import ./helpers { open_editor, site }
import ./pointers { Pointer }

with test_tabs

const path_reason = "The path has to lie between 4.00 m and 16.50 m."

// Whether all of a reason can be read, in a notice or in the editor, in this device's window.
fn is_in_view(tab: BrowserTab, reason: Str, device: Device) -> Bool {
  (notice, line) = (css(".toast", showing: reason), css(".refusal", showing: reason))
  is_in_notice = tab.count(notice) > 0
  if not is_in_notice and (tab.count(line) == 0 or tab.count(css("dialog")) > 0) { return false }
  box = tab.bounding_boxes(if is_in_notice { notice } else { line })[0]
  is_covered = not is_in_notice
    and tab.count(css(".toast")) > 0
    and tab.bounding_boxes(css(".toast")).any(it => it.overlaps(box))
  not is_covered and 0.0 <= box.y and box.y + box.height <= F64(device.height)
}

test "a number that's refused as Add, a ✕ or a tab is pressed still gets its reason" {
  set_time_limit(120s)
  device = each(desktop, phone)
  (next, title, props) = each(
    ("Add", "Your Site", 3),
    ("Remove Post 1", "Your Site", 1),
    (css("[role=tab]:nth-child(2)"), "The School Run", 0),
  )

  tab = open_editor(:garden, device: device)
  tab.type("Path to, m", "17")
  Pointer { tab, is_finger: device.has_touch }.click_on(next)
  wait(3s)
  expect is_in_view(tab, path_reason, device)
  expect tab.texts(css(".briefing h2")) == [title] and tab.count(css(".prop button.ghost")) == props
  helpers.choose_yours(tab)
  expect site(tab)[0] == "6.50 m of path"
}

test "if the next press is refused too, both reasons are given" {
  tab = open_editor(:garden)
  before = site(tab)
  tab.type("New prop's place", "14")
  tab.type("Path to, m", "17")
  tab.click("Add")
  expect site(tab) == before
  expect is_in_view(tab, path_reason, desktop)
    and is_in_view(tab, "Two barrows would touch.", desktop)
  helpers.enter(tab, "Path to, m", "16")
  wait(10s)
  tab.click("Done")
  expect site(tab)[0] == "9.80 m of path" and tab.count(css(".toast")) == 0
}

test "a number that's been put right brings no notice" {
  tab = open_editor(:garden)
  helpers.enter(tab, "Path to, m", "17")
  tab.type("Path to, m", "16")
  tab.click("Done")
  expect site(tab)[0] == "9.80 m of path" and tab.count(css(".toast")) == 0
}

type Next = refused_add | remove | other_tab | done | help | sound | other_number | knob

test "whatever is pressed next does its job, and leaves the reason in view for as long as Done does" {
  set_time_limit(120s)
  (device, is_entered) =
    each((desktop, false), (desktop, true), (phone, false), (sideways_phone, true))
  next = Next.all[each(0..Next.all.size)]
  tab = open_editor(:full, device: device)
  pointer = Pointer { tab, is_finger: device.has_touch }
  tab.type("Path to, m", "17")
  if is_entered or next == :knob { tab.press_in("Path to, m", "enter") }
  match next {
    :refused_add => pointer.click_on("Add")
    :remove => pointer.click_on("Remove Post 2")
    :other_tab => pointer.click_on(css("[role=tab]:nth-child(2)"))
    :done => pointer.click_on("Done")
    :help => pointer.click_on("How to play")
    :sound => pointer.click_on("Sound")
    :other_number => tab.press_in("Wind, m/s", "up")
    :knob => {
      tab.hover(css(".stage"))
      pointer.drag([(400.0, -70.0), (500.0, -70.0)])
    }
  }

  wait(4500ms)
  expect is_in_view(tab, path_reason, device)
    and tab.count(css(".toast", showing: path_reason)) <= 1
  expect match next {
    :refused_add => is_in_view(tab, "There's room for only 8 props.", device)
    :remove => tab.count(css(".prop button.ghost")) == 7
    :other_tab => tab.is_visible("The School Run")
    :done => tab.is_visible("Throw")
    :help => tab.is_visible("Back to work")
    :sound => tab.attribute("Sound", "aria-pressed") == "false"
    :other_number => tab.value("Wind, m/s").to_float() == 0.4
    :knob => site(tab).has("from 500")
  }
}

test "a refused drag gets its reason in view, even where the editor's fields aren't" {
  device = each(phone, sideways_phone)
  tab = open_editor(:full, device: device)
  tab.hover("Sound")
  tab.hover(css(".stage"))
  Pointer { tab, is_finger: true }.drag([(400.0, -70.0), (200.0, -70.0)])
  wait(4500ms)
  expect is_in_view(tab, path_reason, device)
}

test "a notice doesn't wait for the next press, which it could take" {
  tab = open_editor(:garden, device: sideways_phone)
  helpers.enter(tab, "Path to, m", "17")
  tab.type("Generations", "2")
  expect tab.has_text(css(".toast"), path_reason)
  tab.tap("Add")
  expect tab.count(css(".toast")) == 1 and tab.count(css(".prop button.ghost")) == 3
  expect site(tab)[1] == "3 umbrellas"
}

test "on a wide screen, a notice covers nothing in the editor" {
  tab = open_editor(:garden, device: each(desktop, Device { width: 1024, height: 600 }))
  tab.type("Path to, m", "17")
  tab.click("Add")
  notice = tab.bounding_box(css(".toast"))
  expect not tab.bounding_boxes(css(".edit-panel, .stage")).any(it => it.overlaps(notice))
}

test "three numbers that are refused in a row get a notice each, for five seconds" {
  tab = open_editor(:garden)
  before = site(tab)
  for (field, text) in [("Path to, m", "17"), ("Generations", "9"), ("Wind, m/s", "3")] {
    helpers.enter(tab, field, text)
  }

  tab.click("Done")
  reasons = [
    path_reason,
    "There are one to five generations.",
    "Wind is up to 1 m/s either way, in steps of 0.05.",
  ]

  for pause in [0s, 4s] {
    wait(pause)
    expect tab.count(css(".toast")) == 3
    expect reasons.all(reason => tab.count(css(".toast", showing: reason)) == 1)
  }

  wait(2s)
  expect tab.count(css(".toast")) == 0 and site(tab) == before
}
