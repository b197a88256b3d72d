import test_tabs { css, open_tab, wait }
import ./helpers { choose_job, choose_yours, goals, no_par, site, throw_and_skip }

with test_tabs

test "Yours starts as The Garden Path with no goals, and a throw there sets them" {
  tab = open_tab("/")
  garden = site(tab)
  choose_yours(tab)
  expect site(tab) == garden and goals(tab) == [no_par] and tab.count(css("[role=tab]")) == 9
  expect tab.count(css("[aria-selected=true] .stars")) == 0

  throw_and_skip(tab, 53, 77, 25)
  expect helpers.score(tab) == ["99% dry", "6.44 m"]
  expect helpers.stars(tab) == "3 stars"
  expect goals(tab) == ["★ 60%", "★★ 80%", "★★★ 99%", "Best 99%"] and not tab.is_visible("Next job")

  tab.reload()
  expect tab.is_visible("The Garden Path") and tab.count(css(".best")) == 0
  choose_yours(tab)
  expect goals(tab) == ["★ 60%", "★★ 80%", "★★★ 99%", "Best 99%"]
  expect helpers.readings(tab) == ["53°", "77%", "25°/s right"]
}

test "without a par there are no stars, Hint or Share, and with one, Hint gives it" {
  tab = open_tab("/")
  choose_yours(tab)
  throw_and_skip(tab, 85, 30, 0)
  expect goals(tab) == [no_par, "Best 0%"] and tab.has_text(css(".report"), "Keep 20% dry")
  expect tab.count(css(".report .stars")) == 0 and tab.count(css(".report button")) == 0

  throw_and_skip(tab, 53, 77, 25)
  throw_and_skip(tab, 85, 30, 0)
  tab.click("Hint")
  expect helpers.readings(tab) == ["53°", "30%", "25°/s right"]
}

test "a new par isn't given away before its report" {
  tab = open_tab("/")
  choose_yours(tab)
  helpers.aim(tab, 53, 77, 25)
  tab.click("Throw")
  wait(500ms)
  expect goals(tab) == [no_par] and tab.count(css("[aria-selected=true] .stars")) == 0
}

test "damage to what's saved for Yours starts it afresh, and leaves the jobs' bests" {
  tab = open_tab("/")
  throw_and_skip(tab, 22, 80, 0)
  choose_yours(tab)
  throw_and_skip(tab, 53, 77, 25)
  text = tab.stored(:local, "your-site") else panic("it was saved")
  tab.store(
    :local,
    "your-site",
    each(text[..40], text.replace("1270", "100"), text.replace("77", "777")),
  )
  tab.reload()
  choose_yours(tab)
  expect goals(tab) == [no_par] and site(tab)[0] == "6.50 m of path"
  throw_and_skip(tab, 53, 77, 25)
  choose_job(tab, 1)
  expect tab.texts(css(".best")) == ["Best 88%"]
}
