import test_tabs { css, open_tab, wait }
import ./helpers

with test_tabs

test "the link is to the throw that was scored, and gives a friend the same score" {
  tab = open_tab("/")
  helpers.choose_job(tab, 6)
  helpers.aim(tab, 60, 83, -20)
  tab.click("Throw")
  tab.type("Angle", "20")
  tab.click("Skip")
  tab.click("Share")
  expect (tab.copied() else "").ends_with("/?throw=detour_60_83_-20")

  friend = open_tab("/?throw=detour_60_83_-20", browser: "friend")
  expect friend.is_visible("The Detour")
    and helpers.readings(friend) == ["60°", "83%", "20°/s left"]
  friend.click("Throw")
  friend.click("Skip")
  expect friend.texts(css(".report dd")) == tab.texts(css(".report dd"))
  friend.reload()
  expect friend.is_visible("The Garden Path")
}

test "a damaged link says so, and leaves a game that can be played" {
  tab = open_tab("/?throw=detour_60_830")
  expect tab.is_visible("That link doesn't hold a throw.") and tab.is_visible("The Garden Path")
}

test "the notice that says to press Throw doesn't cover it" {
  tab = open_tab("/?throw=detour_60_83_-20")
  tab.resize(1366, 650)
  expect not tab.bounding_box(css(".toast")).overlaps(tab.bounding_box(css("#throw")))
}

test "the notice of a friend's throw goes as soon as the throw is made, however that's done" {
  tab = open_tab("/?throw=barrows_60_100_60")
  expect helpers.readings(tab) == ["60°", "100%", "60°/s right"]
  expect tab.has_text(css(".toast"), "Press Throw")
  way = each("Throw", "Go", "t")
  if way == "t" { tab.press(way) } else { tab.click(way) }
  wait(300ms)
  expect tab.count(css(".toast")) == 0 and tab.is_visible("Skip")
}
