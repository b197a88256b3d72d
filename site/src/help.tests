import test_tabs { BrowserTab, css, wait }
import ./devices { Device, open_on, phone, sideways_phone }

with test_tabs

fn is_heading_in_view(tab: BrowserTab) -> Bool {
  (dialog, heading) = (tab.bounding_box(css("dialog")), tab.bounding_box(css("dialog h2")))
  0.0 <= dialog.y <= heading.y and heading.y + heading.height <= dialog.y + dialog.height
}

test "in a short window, the help opens at its heading every time" {
  tab = open_on(each(phone, sideways_phone, Device { width: 1366, height: 657 }))
  tab.click("How to play")
  expect tab.texts(css("dialog h2")) == ["One very odd umbrella"] and is_heading_in_view(tab)
  tab.scroll_by(css("dialog"), 0.0, 2000.0)
  wait(1s)
  expect not is_heading_in_view(tab)
  tab.click("Back to work")
  tab.click("How to play")
  expect is_heading_in_view(tab)
  tab.press("escape")
  expect tab.count(css("dialog")) == 0
}
