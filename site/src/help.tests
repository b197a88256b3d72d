import test_tabs { BrowserTab, css, wait }
import ./helpers

with test_tabs

fn is_heading_in_view(tab: BrowserTab) -> Bool {
  (dialog, heading) = (tab.bounding_box(css("dialog")), tab.bounding_box(css("dialog h2")))
  0.0 <= dialog.y <= heading.y and heading.y + heading.height <= dialog.y + dialog.height
}

test "in a short window, the help opens at its heading every time" {
  (width, height, is_phone) = each((390, 664, true), (844, 390, true), (1366, 657, false))
  tab = helpers.open_device(width, height, is_phone)
  tab.click("How to play")
  expect tab.texts(css("dialog h2")) == ["One very odd umbrella"] and is_heading_in_view(tab)
  tab.scroll_by(css("dialog"), 0.0, 2000.0)
  wait(1s)
  expect not is_heading_in_view(tab)
  tab.click("Back to work")
  tab.click("How to play")
  expect is_heading_in_view(tab)
  tab.press("escape")
  expect tab.count(css("dialog")) == 0
}
