// Challenges with no spin, on the site with the lamp and the barrow.
import test_tabs { BrowserTab, css, open_tab, wait }
import ./helpers {
  at_par, choose_challenge, choose_yours, goals, readings, share, stars, throw_and_skip,
}
import ./rules/challenge_link { forged }

with test_tabs

// This was sent before there were no-spin challenges. Its par is 50/80/0.
const ordinary_link = "/?challenge=3572785040_eyJsYXlvdXQiOnsicGxhbiI6eyJmcm9tIjo2MDAsInRvIjoxNDAwLCJwaWVjZXMiOlt7ImtpbmQiOiJiYXJyb3ciLCJ4Ijo4MDAsImhlaWdodCI6MH0seyJraW5kIjoibGFtcCIsIngiOjEyMDAsImhlaWdodCI6NTAwfV0sIndpbmQiOi01MCwic2xhbnQiOjQwLCJnZW5lcmF0aW9ucyI6NH19LCJwYXIiOnsiYW5nbGUiOjUwLCJzdHJlbmd0aCI6ODAsInNwaW4iOjB9fQ"

fn no_spin_link(angle: Int, strength: Int) -> Text {
  par = "\"angle\":{angle},\"strength\":{strength}" + `,"spin":0},"is_no_spin":true`
  "/?challenge={forged(`"angle":50,"strength":80,"spin":0}`, par)}"
}

fn throw_unspun(tab: BrowserTab, angle: Int, strength: Int) {
  tab.type("Angle", "{angle}")
  tab.type("Strength", "{strength}")
  tab.click("Throw")
  tab.click("Skip")
}

fn score(tab: BrowserTab) -> List<Text> { tab.texts(css(".percent, dd.total, .par")) }

fn expect_no_spin(tab: BrowserTab) {
  expect tab.texts(css(".facts li")) == helpers.lamp_and_barrow[..4] + ["No spin"]
  expect tab.is_disabled("Spin") and readings(tab)[2] == "none" and tab.value("Spin") == "0"
  expect tab.count(css("[type=checkbox]")) == 0
}

fn expect_spin(tab: BrowserTab) {
  expect tab.count(css(".facts li")) == 4 and not tab.is_disabled("Spin")
}

test "a friend aims a no-spin challenge by angle and strength alone, even after a reload" {
  friend = open_tab(no_spin_link(50, 80))
  expect_no_spin(friend)
  expect goals(friend) == at_par[..3] and readings(friend) == ["45°", "65%", "none"]
  for key in ["e", "e", "w"] { friend.press(key) }
  expect readings(friend) == ["46°", "65%", "none"]

  throw_unspun(friend, 45, 65)
  friend.press("q")
  expect score(friend) == ["44% dry", "3.53 m"]
  friend.click("Hint")
  expect readings(friend) == ["50°", "65%", "none"]

  friend.reload()
  expect_spin(friend)
  choose_challenge(friend)
  expect_no_spin(friend)
}

test "it's passed on as a no-spin challenge, whether or not its par is beaten" {
  friend = open_tab(no_spin_link(50, 80))
  expect share(friend, within: ".briefing") == no_spin_link(50, 80)
  throw_unspun(friend, 30, 85)
  expect score(friend) == ["85% dry", "6.86 m", "That beat par by 0.52 m."]

  maker = open_tab(share(friend), browser: "maker")
  expect_no_spin(maker)
  expect goals(maker) == ["★ 51%", "★★ 68%", "★★★ 85%"]
}

test "spin works on the other tabs, and on Challenge once an ordinary link replaces it" {
  friend = open_tab(no_spin_link(50, 80))
  throw_unspun(friend, 30, 85)
  helpers.choose_job(friend, 1)
  throw_and_skip(friend, 53, 77, 25)
  expect score(friend) == ["99% dry", "6.44 m"]
  choose_challenge(friend)
  expect_no_spin(friend)

  helpers.copy_to_yours(friend)
  expect_spin(friend)
  throw_and_skip(friend, 50, 80, 0)
  expect share(friend) == ordinary_link
  throw_and_skip(friend, 45, 65, 25)
  expect score(friend) == ["47% dry", "3.78 m"]

  friend.visit(ordinary_link)
  expect_spin(friend)
  expect goals(friend).last() == "Best 85%"
  throw_and_skip(friend, 50, 80, 25)
  expect score(friend) == ["70% dry", "5.67 m"] and stars(friend) == "2 stars"
}

test "a link from before opens as an ordinary challenge" {
  tab = open_tab(ordinary_link)
  expect helpers.site(tab) == helpers.lamp_and_barrow and goals(tab) == at_par[..3]
  expect_spin(tab)
  tab.press("e")
  expect readings(tab) == ["45°", "65%", "5°/s right"]
}

test "a best with spin is set aside on a no-spin challenge, and comes back with an ordinary one" {
  friend = open_tab(ordinary_link)
  throw_and_skip(friend, 50, 80, 25)
  friend.visit(no_spin_link(45, 65))
  expect goals(friend) == ["★ 27%", "★★ 36%", "★★★ 44%"]
  expect share(friend, within: ".briefing") == no_spin_link(45, 65)

  throw_unspun(friend, 45, 65)
  friend.reload()
  choose_challenge(friend)
  expect goals(friend).last() == "Best 44%" and readings(friend) == ["45°", "65%", "none"]
  friend.visit(ordinary_link)
  expect goals(friend).last() == "Best 70%"
}

test "a no-spin link in another of the browser's tabs takes the spin off this one" {
  first = open_tab(ordinary_link)
  helpers.aim(first, 45, 65, 25)
  first.click("Throw")
  if each(false, true) { first.click("Skip") }
  _ = open_tab(no_spin_link(50, 80))
  wait(100ms)
  expect_no_spin(first)
  expect first.count(css(".member, .report, .best")) == 0
  first.press("t")
  first.press("t")
  expect score(first) == ["44% dry", "3.53 m"]
}
