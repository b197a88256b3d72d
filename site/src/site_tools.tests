import test_tabs { css, open_tab, wait }
import ./helpers { choose_job, choose_yours, goals, no_par, site, throw_and_skip }

with test_tabs

test "each job can be copied to Yours, where a throw scores the same" {
  tab = open_tab("/")
  for number in 1..=8 {
    choose_job(tab, number)
    original = site(tab)
    helpers.copy_to_yours(tab)
    expect tab.is_visible("Your Site") and site(tab) == original
  }

  throw_and_skip(tab, 23, 88, -10)
  expect tab.texts(css(".report dd.total")) == ["11.89 m"] and not tab.is_visible("Copy to Yours")
}

test "a copy needs a yes, and then leaves no best, but keeps the aim" {
  tab = open_tab("/")
  choose_yours(tab)
  throw_and_skip(tab, 53, 77, 25)
  number = each(1, 2)
  choose_job(tab, number)
  throw_and_skip(tab, 43, 76, 0)
  on_the_job = goals(tab)
  tab.click("Copy to Yours")
  tab.click("Cancel")
  choose_yours(tab)
  expect goals(tab).last() == "Best 99%" and site(tab)[1] == "7 umbrellas"

  choose_job(tab, number)
  helpers.aim(tab, 70, 50, 10)
  helpers.copy_to_yours(tab)
  expect goals(tab) == [no_par] and helpers.readings(tab) == ["70°", "50%", "10°/s right"]
  choose_job(tab, number)
  expect goals(tab) == on_the_job
}

test "a throw is dropped if another of the browser's tabs changes the site under it" {
  (first, second) = (open_tab("/"), open_tab("/"))
  choose_yours(first)
  helpers.aim(first, 53, 77, 25)
  first.click("Throw")
  if each(false, true) { first.click("Skip") }
  choose_job(second, 2)
  helpers.copy_to_yours(second)
  wait(1s)
  expect site(first) == site(second) and goals(first) == [no_par]
  expect first.count(css(".member, .report")) == 0 and first.is_visible("Throw")
}
