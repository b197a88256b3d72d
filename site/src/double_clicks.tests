import test_tabs { BrowserTab, css, open_tab, wait }
import ./helpers { Pointer, readings, spot_in_picture, spot_on, throw_and_skip }

with test_tabs

fn edit_job_8(tab: BrowserTab) {
  helpers.choose_job(tab, 8)
  helpers.copy_to_yours(tab)
  tab.click("Edit")
}

fn props(tab: BrowserTab) -> List<Text> { helpers.site(tab)[5..] }

test "a double click on a prop's ✕ removes just that prop" {
  tab = open_tab("/")
  edit_job_8(tab)
  before = props(tab)
  Pointer { tab, is_finger: each(false, true) }.double_click(spot_on(tab, "Remove Post 2"))
  left = props(tab)
  expect left == [before[0]] + before[2..]
  expect left.map(prop => helpers.figures(prop)[0]) == [560.0, 1010.0, 1240.0, 1500.0]
  tab.reload()
  helpers.choose_yours(tab)
  expect props(tab) == left
}

test "two clicks on a ✕ that are a second apart remove two props" {
  tab = open_tab("/")
  edit_job_8(tab)
  (pointer, spot) = (Pointer { tab, is_finger: each(false, true) }, spot_on(tab, "Remove Post 2"))
  pointer.click(spot)
  wait(1s)
  pointer.click(spot)
  expect props(tab).map(prop => helpers.figures(prop)[0]) == [560.0, 1240.0, 1500.0]
}

test "a double click on Hint, Next job or Done doesn't aim" {
  tab = open_tab("/")
  throw_and_skip(tab, 45, 65, 0)
  tab.double_click("Hint")
  expect readings(tab) == ["53°", "65%", "25°/s right"]

  throw_and_skip(tab, 53, 77, 25)
  tab.double_click("Next job")
  expect tab.is_visible("The School Run") and readings(tab) == ["45°", "65%", "none"]

  helpers.choose_yours(tab)
  throw_and_skip(tab, 53, 77, 25)
  tab.click("Edit")
  wait(6s)
  tab.double_click("Done")
  expect readings(tab) == ["53°", "77%", "25°/s right"] and helpers.goals(tab).last() == "Best 99%"
}

test "a press somewhere else works at once" {
  tab = open_tab("/")
  throw_and_skip(tab, 45, 65, 0)
  pointer = Pointer { tab, is_finger: each(false, true) }
  pointer.click(spot_on(tab, "Hint"))
  pointer.click(spot_in_picture(tab, 861.0, 416.0))
  expect readings(tab) == ["30°", "80%", "25°/s right"]
}
