import test_tabs { BrowserTab, css, wait }
import ./helpers { site }

with test_tabs

const path_reason = "The path has to lie between 4.00 m and 16.50 m."

fn edit_yours(width: Int, height: Int, is_phone: Bool) -> BrowserTab {
  tab = helpers.open_device(width, height, is_phone)
  helpers.choose_yours(tab)
  tab.click("Edit")
  tab
}

fn press(tab: BrowserTab, target: Str, is_phone: Bool) {
  if is_phone { tab.tap(target) } else { tab.click(target) }
}

// Whether all of a reason can be read, in a notice or in the editor, in a window that's this high.
fn is_in_view(tab: BrowserTab, reason: Str, height: Int) -> Bool {
  (notice, line) = (css(".toast", showing: reason), css(".refusal", showing: reason))
  is_in_notice = tab.count(notice) > 0
  if not is_in_notice and (tab.count(line) == 0 or tab.count(css("dialog")) > 0) { return false }
  box = tab.bounding_boxes(if is_in_notice { notice } else { line })[0]
  is_covered = not is_in_notice
    and tab.count(css(".toast")) > 0
    and tab.bounding_boxes(css(".toast")).any(it => it.overlaps(box))
  not is_covered and 0.0 <= box.y and box.y + box.height <= F64(height)
}

test "a number that's refused as Add, a ✕ or a tab is pressed still gets its reason" {
  (width, height, is_phone) = each((1280, 800, false), (390, 664, true))
  (next, title, props) = each(
    ("Add", "Your Site", 3),
    ("Remove Post 1", "Your Site", 1),
    (css("[role=tab]:nth-child(2)"), "The School Run", 0),
  )

  tab = edit_yours(width, height, is_phone)
  tab.type("Path to, m", "17")
  press(tab, next, is_phone)
  wait(3s)
  expect is_in_view(tab, path_reason, height)
  expect tab.texts(css(".briefing h2")) == [title] and tab.count(css(".prop button.ghost")) == props
  helpers.choose_yours(tab)
  expect site(tab)[0] == "6.50 m of path"
}

test "if the next press is refused too, both reasons are given" {
  tab = edit_yours(1280, 800, false)
  before = site(tab)
  tab.type("New prop's place", "14")
  tab.type("Path to, m", "17")
  tab.click("Add")
  expect site(tab) == before
  expect is_in_view(tab, path_reason, 800) and is_in_view(tab, "Two barrows would touch.", 800)
  helpers.enter(tab, "Path to, m", "16")
  wait(10s)
  tab.click("Done")
  expect site(tab)[0] == "9.80 m of path" and tab.count(css(".toast")) == 0
}

test "a number that's been put right brings no notice" {
  tab = edit_yours(1280, 800, false)
  helpers.enter(tab, "Path to, m", "17")
  tab.type("Path to, m", "16")
  tab.click("Done")
  expect site(tab)[0] == "9.80 m of path" and tab.count(css(".toast")) == 0
}
