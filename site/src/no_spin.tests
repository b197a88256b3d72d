// Challenges with no spin, on the site with the lamp and the barrow.
import test_tabs { BrowserTab, css, open_tab, wait }
import ./devices { open_on, touch_screen }
import ./helpers {
  at_par, choose_challenge, choose_yours, goals, readings, score, share, stars, throw_and_skip,
}
import ./pointers { Pointer }
import ./rules/challenge_link { forged }

with test_tabs

// This was sent before there were no-spin challenges. Its par is 50/80/0.
const ordinary_link = "/?challenge=3572785040_eyJsYXlvdXQiOnsicGxhbiI6eyJmcm9tIjo2MDAsInRvIjoxNDAwLCJwaWVjZXMiOlt7ImtpbmQiOiJiYXJyb3ciLCJ4Ijo4MDAsImhlaWdodCI6MH0seyJraW5kIjoibGFtcCIsIngiOjEyMDAsImhlaWdodCI6NTAwfV0sIndpbmQiOi01MCwic2xhbnQiOjQwLCJnZW5lcmF0aW9ucyI6NH19LCJwYXIiOnsiYW5nbGUiOjUwLCJzdHJlbmd0aCI6ODAsInNwaW4iOjB9fQ"

fn no_spin_link(angle: Int, strength: Int) -> Text {
  par = "\"angle\":{angle},\"strength\":{strength}" + `,"spin":0},"is_no_spin":true`
  "/?challenge={forged(`"angle":50,"strength":80,"spin":0}`, par)}"
}

fn throw_unspun(tab: BrowserTab, angle: Int, strength: Int) {
  tab.type("Angle", "{angle}")
  tab.type("Strength", "{strength}")
  tab.click("Throw")
  tab.click("Skip")
}

fn expect_no_spin(tab: BrowserTab) {
  expect tab.texts(css(".facts li")) == helpers.lamp_and_barrow[..4] + ["No spin"]
  expect tab.is_disabled("Spin") and readings(tab)[2] == "none" and tab.value("Spin") == "0"
  expect tab.count(css("[type=checkbox]")) == 0
}

fn expect_spin(tab: BrowserTab) {
  expect tab.count(css(".facts li")) == 4 and not tab.is_disabled("Spin")
}

test "a friend aims a no-spin challenge by angle and strength alone, even after a reload" {
  friend = open_tab(no_spin_link(50, 80))
  expect_no_spin(friend)
  expect goals(friend) == at_par[..3] and readings(friend) == ["45°", "65%", "none"]
  for key in ["e", "e", "w"] { friend.press(key) }
  expect readings(friend) == ["46°", "65%", "none"]

  throw_unspun(friend, 45, 65)
  friend.press("q")
  expect score(friend) == ["44% dry", "3.53 m"]
  friend.click("Hint")
  expect readings(friend) == ["50°", "65%", "none"]

  friend.reload()
  expect_spin(friend)
  choose_challenge(friend)
  expect_no_spin(friend)
}

test "a no-spin challenge is passed on as one, whether or not its par is beaten" {
  friend = open_tab(no_spin_link(50, 80))
  expect share(friend, within: ".briefing") == no_spin_link(50, 80)
  throw_unspun(friend, 30, 85)
  expect score(friend) == ["85% dry", "6.86 m", "That beat par by 0.52 m."]

  maker = open_tab(share(friend), browser: "maker")
  expect_no_spin(maker)
  expect goals(maker) == ["★ 51%", "★★ 68%", "★★★ 85%"]
}

test "spin works on the other tabs, and on Challenge once an ordinary link replaces it" {
  friend = open_tab(no_spin_link(50, 80))
  throw_unspun(friend, 30, 85)
  helpers.choose_job(friend, 1)
  throw_and_skip(friend, 53, 77, 25)
  expect score(friend) == ["99% dry", "6.44 m"]
  choose_challenge(friend)
  expect_no_spin(friend)

  helpers.copy_to_yours(friend)
  expect_spin(friend)
  throw_and_skip(friend, 50, 80, 0)
  expect not friend.is_checked("No spin") and share(friend) == ordinary_link
  throw_and_skip(friend, 45, 65, 25)
  expect score(friend) == ["47% dry", "3.78 m"]

  friend.visit(ordinary_link)
  expect_spin(friend)
  expect goals(friend).last() == "Best 85%"
  throw_and_skip(friend, 50, 80, 25)
  expect score(friend) == ["70% dry", "5.67 m"] and stars(friend) == "2 stars"
}

test "a link from before opens as an ordinary challenge" {
  tab = open_tab(ordinary_link)
  expect helpers.site(tab) == helpers.lamp_and_barrow and goals(tab) == at_par[..3]
  expect_spin(tab)
  tab.press("e")
  expect readings(tab) == ["45°", "65%", "5°/s right"]
}

test "a best with spin is set aside on a no-spin challenge, and comes back with an ordinary one" {
  friend = open_tab(ordinary_link)
  throw_and_skip(friend, 50, 80, 25)
  friend.visit(no_spin_link(45, 65))
  expect goals(friend) == ["★ 27%", "★★ 36%", "★★★ 44%"]
  expect share(friend, within: ".briefing") == no_spin_link(45, 65)

  throw_unspun(friend, 45, 65)
  friend.reload()
  choose_challenge(friend)
  expect goals(friend).last() == "Best 44%" and readings(friend) == ["45°", "65%", "none"]
  friend.visit(ordinary_link)
  expect goals(friend).last() == "Best 70%"
}

test "a no-spin link in another of the browser's tabs takes the spin off this one" {
  first = open_tab(ordinary_link)
  helpers.aim(first, 45, 65, 25)
  first.click("Throw")
  if each(false, true) { first.click("Skip") }
  _ = open_tab(no_spin_link(50, 80))
  wait(100ms)
  expect_no_spin(first)
  expect first.count(css(".member, .report, .best")) == 0
  first.press("t")
  first.press("t")
  expect score(first) == ["44% dry", "3.53 m"]
}

fn open_maker() -> BrowserTab {
  maker = open_tab("/")
  helpers.lay_out_lamp_and_barrow(maker)
  maker
}

fn notice(tab: BrowserTab, words: Str) -> Bool { tab.has_text(css(".toasts"), words) }

test "No spin changes what either Share sends, and nothing else on Yours" {
  maker = open_maker()
  throw_and_skip(maker, 50, 80, 0)
  expect not maker.is_checked("No spin")
  maker.click("No spin")
  expect goals(maker) == at_par and score(maker) == ["79% dry", "6.34 m"]
  expect maker.count(css(".member")) == 15
  expect_spin(maker)
  maker.press("e")
  expect readings(maker) == ["50°", "80%", "5°/s right"]
  throw_and_skip(maker, 45, 65, 25)
  expect score(maker) == ["47% dry", "3.78 m"] and share(maker) == no_spin_link(50, 80)
  expect not notice(maker, "without spin")

  maker.reload()
  choose_yours(maker)
  expect maker.is_checked("No spin") and goals(maker) == at_par
  expect share(maker, within: ".briefing") == no_spin_link(50, 80)
  maker.click("No spin")
  expect goals(maker) == at_par and share(maker, within: ".briefing") == ordinary_link
}

test "No spin stays ticked through an edit and a copy, and doesn't touch what's shared elsewhere" {
  maker = open_tab(ordinary_link)
  choose_yours(maker)
  maker.click("No spin")
  helpers.lay_out_lamp_and_barrow(maker)
  expect maker.is_checked("No spin")
  choose_challenge(maker)
  expect_spin(maker)
  expect share(maker, within: ".briefing") == ordinary_link
  helpers.copy_to_yours(maker)
  expect maker.is_checked("No spin")
}

test "if the maker's best has spin, the par that's sent is their best without, once there's one" {
  maker = open_maker()
  maker.click("No spin")
  throw_and_skip(maker, 50, 80, 25)
  if each(false, true) { throw_and_skip(maker, 85, 20, 0) }
  maker.click(css(".report button", text: "Share"))
  expect notice(maker, "first keep 20% dry with a throw that has none") and maker.copied() is none

  throw_and_skip(maker, 45, 65, 0)
  maker.reload()
  choose_yours(maker)
  link = share(maker, within: ".briefing")
  expect notice(maker, "The par is your best throw without spin.")
  expect link == no_spin_link(45, 65) and goals(maker).last() == "Best 70%"

  friend = open_tab(link, browser: "friend")
  throw_unspun(friend, 45, 65)
  expect stars(friend) == "3 stars"
}

const saved_layout = `"layout":{"plan":{"from":600,"to":1400,"pieces":[{"kind":"barrow","x":800,"height":0},{"kind":"lamp","x":1200,"height":500}],"wind":-50,"slant":40,"generations":4}}`

test "what was saved before there was No spin still opens, and its best can be sent with No spin" {
  tab = open_tab("/")
  tab.store(
    :local,
    "your-site",
    `{` + saved_layout + `,"best":{"angle":45,"strength":65,"spin":0}}`,
  )
  tab.store(
    :local,
    "challenge",
    `{"card":{`
      + saved_layout
      + `,"best":{"angle":50,"strength":80,"spin":25}},"par":{"angle":50,"strength":80,"spin":0}}`,
  )
  tab.reload()
  choose_challenge(tab)
  expect_spin(tab)
  expect goals(tab) == at_par[..3] + ["Best 70%"] and readings(tab)[2] == "25°/s right"

  choose_yours(tab)
  expect not tab.is_checked("No spin") and goals(tab).last() == "Best 44%"
  throw_and_skip(tab, 50, 80, 25)
  tab.click("No spin")
  expect share(tab) == no_spin_link(45, 65)
}

test "the best without spin is saved as runner_up, which is what browsers already hold" {
  card = `{`
    + saved_layout
    + `,"best":{"angle":50,"strength":80,"spin":25},"runner_up":{"angle":45,"strength":65,"spin":0}}`
  maker = open_maker()
  throw_and_skip(maker, 45, 65, 0)
  throw_and_skip(maker, 50, 80, 25)
  expect maker.stored(:local, "your-site") == card

  tab = open_tab("/", browser: "returning")
  tab.store(:local, "your-site", card)
  tab.reload()
  choose_yours(tab)
  tab.click("No spin")
  expect share(tab, within: ".briefing") == no_spin_link(45, 65)
}

test "the help explains No spin" {
  tab = open_tab("/")
  tab.click("How to play")
  expect tab.has_text(css(".help"), "Tick No spin before you Share")
}

test "a drag gives no spin, nor does canceling one that began while there was some" {
  first = open_on(touch_screen, address: ordinary_link)
  helpers.aim(first, 45, 65, 25)
  finger = Pointer { tab: first, is_finger: true }
  finger.press_on_site(500.0, 600.0)
  _ = open_tab(no_spin_link(50, 80))
  wait(100ms)
  finger.move_on_site(861.0, 416.0)
  expect readings(first) == ["30°", "80%", "none"]
  first.cancel_touch()
  first.press("t")
  first.press("t")
  expect score(first) == ["44% dry", "3.53 m"]
}

// game.stet's tested claim is what judges each step.
test "nothing that a person does at random puts spin on a no-spin challenge" {
  set_time_limit(120s)
  tab = open_tab(no_spin_link(50, 80))
  tab.set_frame_rate(5)
  for _ in 0..5 {
    tab.run_random_steps(8)
    tab.visit(no_spin_link(50, 80))
  }
}
