import test_tabs { css, open_tab, wait }
import ./format
import ./helpers {
  at_par, choose_challenge, choose_yours, goals, lamp_and_barrow, no_par, score, share, site, stars,
  throw_and_skip,
}
import ./rules/challenge_link { forged, forged_with_posts, short_posts }
import ./rules/jobs { Job }
import ./rules/layout { Plan, post }
import ./rules/samples

with test_tabs

fn with_par(angle: Int, strength: Int) -> Text {
  "/?challenge={forged(`"angle":50,"strength":80`, "\"angle\":{angle},\"strength\":{strength}")}"
}

const beaten: List<Text> = ["★ 48%", "★★ 64%", "★★★ 79%", "Best 85%"]

test "Share on Yours sends the site and its par, and not the latest throw" {
  maker = open_tab("/")
  helpers.lay_out_lamp_and_barrow(maker)
  expect not maker.is_visible("Share")
  throw_and_skip(maker, 50, 80, 0)
  throw_and_skip(maker, 45, 65, 0)
  expect share(maker) == with_par(50, 80)
  maker.reload()
  choose_yours(maker)
  expect share(maker, within: ".briefing") == with_par(50, 80)
}

test "a friend plays for the par's goals, which never move, and passes on only a better throw" {
  friend = open_tab(with_par(50, 80))
  expect friend.texts(css("[aria-selected=true] .tab-name")) == ["Challenge"]
  expect site(friend) == lamp_and_barrow and goals(friend) == at_par[..3]
  expect helpers.readings(friend) == ["45°", "65%", "none"] and not friend.is_visible("Edit")

  throw_and_skip(friend, 45, 65, 0)
  expect friend.is_visible("44% dry")
    and stars(friend) == "0 stars"
    and share(friend) == with_par(50, 80)
  friend.click("Hint")
  expect helpers.readings(friend) == ["50°", "65%", "none"]
  throw_and_skip(friend, 50, 80, 0)
  expect stars(friend) == "3 stars" and friend.count(css(".par")) == 0
  throw_and_skip(friend, 30, 85, 0)
  expect score(friend) == ["85% dry", "6.86 m", "That beat par by 0.52 m."]
  expect goals(friend) == beaten
  throw_and_skip(friend, 45, 65, 0)
  expect friend.count(css(".par")) == 0 and share(friend) == with_par(30, 85)

  friend.reload()
  garden = site(friend)
  expect friend.is_visible("The Garden Path") and friend.stored(:local, "best-throws") is none
  choose_challenge(friend)
  expect goals(friend) == beaten
  friend.visit(with_par(50, 80))
  expect goals(friend) == beaten
  choose_yours(friend)
  expect site(friend) == garden and goals(friend) == [no_par]
}

test "a challenge that comes back leaves Yours alone, and a bad link leaves everything" {
  maker = open_tab("/")
  helpers.lay_out_lamp_and_barrow(maker)
  throw_and_skip(maker, 50, 80, 0)
  link = with_par(30, 85)
  maker.visit(link)
  expect goals(maker) == ["★ 51%", "★★ 68%", "★★★ 85%"]
  throw_and_skip(maker, 45, 65, 0)

  bad_links = [
    link[..link.size * 2 / 3] + "",
    "/?challenge={forged_with_posts(short_posts(7))}",
    "/?challenge={forged_with_posts([(700, 650)])}",
    "/?challenge={forged("-50", "{Int.min_value()}")}",
    "/?challenge=",
  ]

  for bad in bad_links {
    maker.visit(bad)
    expect maker.is_visible("That link is damaged, or doesn't hold a fair challenge.")
    choose_challenge(maker)
    expect site(maker) == lamp_and_barrow
      and goals(maker) == ["★ 51%", "★★ 68%", "★★★ 85%", "Best 44%"]
  }

  choose_yours(maker)
  expect goals(maker) == at_par
}

test "a later link keeps the best only if the site is the same" {
  friend = open_tab(with_par(50, 80))
  throw_and_skip(friend, 50, 80, 0)
  friend.visit(with_par(30, 85))
  expect goals(friend) == ["★ 51%", "★★ 68%", "★★★ 85%", "Best 79%"]
  expect share(friend, within: ".briefing") == with_par(30, 85)
  friend.visit("/?challenge={forged_with_posts(short_posts(1))}")
  expect friend.count(css(".post")) == 1 and friend.count(css(".best")) == 0
}

test "a challenge can be copied to Yours, without its par or its best" {
  friend = open_tab(with_par(50, 80))
  throw_and_skip(friend, 30, 85, 0)
  helpers.copy_to_yours(friend)
  expect site(friend) == lamp_and_barrow and goals(friend) == [no_par]
  choose_challenge(friend)
  expect goals(friend) == beaten
}

test "a damaged challenge goes, and leaves the jobs' bests" {
  tab = open_tab("/")
  throw_and_skip(tab, 22, 80, 0)
  tab.visit(with_par(50, 80))
  text = tab.stored(:local, "challenge") else panic("it was saved")
  tab.store(
    :local,
    "challenge",
    each(text[..40], text.replace("1400", "14"), text.replace(":80,", ":20,")),
  )
  tab.reload()
  expect tab.count(css("[role=tab]")) == 9
  helpers.choose_job(tab, 1)
  expect tab.texts(css(".best")) == ["Best 88%"]
}

test "if the challenge is erased while it's shown, the page moves to Yours" {
  tab = open_tab(with_par(50, 80))
  tab.store(:local, "challenge", none)
  wait(100ms)
  expect tab.count(css("[role=tab]")) == 9 and tab.is_visible("Your Site")
}

test "two of the browser's tabs keep the better throw, and a new link ends a throw on the old site" {
  (first, second) = (open_tab(with_par(50, 80)), open_tab(with_par(50, 80)))
  helpers.aim(first, 30, 85, 0)
  first.click("Throw")
  throw_and_skip(second, 45, 65, 0)
  expect goals(second) == beaten
  second.visit("/?challenge={forged_with_posts(short_posts(1))}")
  wait(100ms)
  expect first.count(css(".member, .best")) == 0 and site(first) == site(second)
}

test "a challenge can be played even if the browser won't save it" {
  tab = open_tab("/")
  tab.set_storage_full(true)
  tab.visit(with_par(50, 80))
  throw_and_skip(tab, 50, 80, 0)
  expect site(tab) == lamp_and_barrow and goals(tab) == at_par
}

test "the largest challenge opens, and plays through to three stars" {
  set_time_limit(120s)
  mile = Job.mile.layout().plan
  plan = Plan { ..mile, pieces: mile.pieces + [post(1600, 650), post(1630, 650), post(1650, 650)] }
  sent = Challenge.of(samples.allowed(plan), Job.mile.foreman_throw) else panic("it has a par")
  tab = open_tab("/?challenge={challenge_link.write(sent)}")
  helpers.aim(tab, 23, 88, -10)
  tab.set_frame_rate(10)
  tab.click("Throw")
  wait(15s)
  expect tab.count(css(".member")) == 31 and stars(tab) == "3 stars"

  // This test's own sums are native code, and the page's are JavaScript.
  expect tab.texts(css("dd.total")) == [format.meters(sent.par_length)]
}
