import test_tabs { BrowserTab, becomes_true, css, open_tab, wait }
import ./helpers
import ./rules/jobs { Job }

with test_tabs

fn tab_stars(tab: BrowserTab, number: Int) -> Text? {
  tab.attribute(css("[role=tab]:nth-child({number}) .stars"), "aria-label")
}

test "a better throw replaces the best, and a worse one doesn't" {
  tab = open_tab("/")
  expect tab.texts(css(".goals li")) == ["★ 55%", "★★ 75%", "★★★ 92%"]
  helpers.throw_and_skip(tab, 85, 30, 0)
  expect tab.texts(css(".best")) == ["Best 0%"] and tab.count(css(".met")) == 0
  helpers.throw_and_skip(tab, 22, 80, 0)
  expect tab.texts(css(".best")) == ["Best 88%"] and tab.count(css(".met")) == 2
  helpers.throw_and_skip(tab, 85, 30, 0)
  expect tab.texts(css(".best")) == ["Best 88%"]
  expect tab_stars(tab, 1) == "2 stars" and tab_stars(tab, 2) == "0 stars"
}

test "after a reload, play goes on from the first job with no stars" {
  tab = open_tab("/")
  helpers.throw_and_skip(tab, 53, 77, 25)
  tab.reload()
  expect tab.is_visible("The School Run") and tab_stars(tab, 1) == "3 stars"
  helpers.choose_job(tab, 1)
  expect helpers.readings(tab) == ["53°", "77%", "25°/s right"]
}

test "a throw that's left in the air counts for its own job, and not the next" {
  tab = open_tab("/")
  helpers.aim(tab, 53, 77, 25)
  tab.click("Throw")
  wait(1s)
  helpers.choose_job(tab, 2)
  wait(15s)
  expect tab.count(css(".best")) == 0 and tab_stars(tab, 1) == "3 stars"
}

test "two tabs that throw at once keep the better throw" {
  (first, second) = (open_tab("/"), open_tab("/"))
  helpers.aim(first, 22, 80, 0)
  helpers.aim(second, 85, 30, 0)
  first.click("Throw")
  second.click("Throw")
  first.click("Skip")
  second.click("Skip")
  expect first.texts(css(".best")) == ["Best 88%"] and second.texts(css(".best")) == ["Best 88%"]
}

test "a saved throw that isn't allowed is ignored" {
  tab = open_tab("/")
  tab.store(:local, "best-throws", `{"throws":{"garden":{"angle":45,"strength":9000,"spin":0}}}`)
  tab.reload()
  expect helpers.readings(tab) == ["45°", "65%", "none"] and tab.count(css(".best")) == 0
}

test "a throw is kept if the player moves on while the rain is falling" {
  tab = open_tab("/")
  tab.set_frame_rate(10)
  helpers.aim(tab, 53, 77, 25)
  tab.click("Throw")
  expect becomes_true(15s, () => tab.count(css(".pock")) > 0)
  helpers.choose_job(tab, 2)
  expect tab_stars(tab, 1) == "3 stars" and tab_stars(tab, 2) == "0 stars"
  helpers.choose_job(tab, 1)
  expect helpers.readings(tab) == ["53°", "77%", "25°/s right"]
}

type Exit = skip | change_job | reload | hide_and_close

// The throws are left as they set out, in the air, in the rain, and after their reports.
test "a job's best is the best throw made on it, however each was left" {
  set_time_limit(120s)
  (exit, seconds) = (each(Exit.skip, :change_job, :reload, :hide_and_close), each(0, 2, 6, 10))
  var tab = open_tab("/")
  tab.click("Sound")
  var bests: List<Int?> = [none, none]
  turns = [
    (Job.garden, 22, 80, 0),
    (Job.school, 43, 76, 0),
    (Job.garden, 53, 77, 25),
    (Job.garden, 85, 30, 0),
  ]

  for (job, angle, strength, spin) in turns {
    percent = Outcome(job.site(), Throw.nearest(angle, strength, spin)).percent()
    bests[Int(job)] = max(bests[Int(job)] else 0, percent)

    tab.set_frame_rate(10)
    helpers.choose_job(tab, job.number())
    helpers.aim(tab, angle, strength, spin)
    tab.click("Throw")
    wait(1s * seconds)
    match exit {
      :skip => if tab.is_visible("Skip") { tab.click("Skip") }
      :change_job => helpers.choose_job(tab, 3)
      :reload => tab.reload()
      :hide_and_close => {
        tab.hide()
        tab.close()
        tab = open_tab("/")
      }
    }

    for i, best in bests {
      helpers.choose_job(tab, i + 1)
      expect tab.texts(css(".best")).first() == best.map(it => "Best {it}%")
    }
  }
}

test "the stars and the best don't give a throw's score away before its report" {
  tab = open_tab("/")
  tab.set_frame_rate(10)
  helpers.throw_and_skip(tab, 22, 80, 0)
  helpers.aim(tab, 53, 77, 25)
  tab.click("Throw")
  for awaited in [".member", ".pock"] {
    expect becomes_true(15s, () => tab.count(css(awaited)) > 0)
    expect tab.texts(css(".best")) == ["Best 88%"] and tab.count(css(".met")) == 2
    expect tab_stars(tab, 1) == "2 stars"
  }

  tab.click("Skip")
  expect tab.texts(css(".best")) == ["Best 99%"] and tab_stars(tab, 1) == "3 stars"
}
