import test_tabs { becomes_true, css, open_tab, role }
import ./helpers
import ./rules/jobs { Job }

with test_tabs

test "the report waits for the rain" {
  tab = open_tab("/")
  tab.click("Throw")
  expect becomes_true(15s, () => tab.count(css(".streak")) > 0)
  expect tab.count(css(".report")) == 0
  expect becomes_true(3s, () => tab.count(css(".report")) == 1)
}

fn centimeters(text: Str) -> Int {
  text.replace(".", "").replace(" m", "").to_int() else panic("{text} isn't a length")
}

test "the report's figures add up, and agree with the bar under the path" {
  tab = open_tab("/")
  helpers.throw_and_skip(tab, 45, 80, 0)
  [cast, off_path, doubled, dry] =
    tab.texts(css(".report dd")).map(centimeters) else panic("there are four")

  // The seven canopies are 854 cm wide in all, and the slant adds a little to each.
  expect 854 <= cast <= 875
  expect dry == helpers.numbers(tab, ".saved", "width").sum() and dry == cast - off_path - doubled
  expect tab.texts(css(".percent")) == ["{dry * 100 / 650}% dry"]
  expect tab.is_visible("7 of 7 opened, sheltering") and tab.is_visible("Dry, of 6.50 m")
}

test "a feeble throw's shelter all misses the path, and earns no way on" {
  tab = open_tab("/")
  helpers.throw_and_skip(tab, 85, 30, 0)
  figures = tab.texts(css(".report dd"))
  expect figures[1] == figures[0] and figures[2..] == ["0.00 m", "0.00 m"]
  expect helpers.stars(tab) == "0 stars"
  expect tab.has_text(css(".remark"), "Aim for the path") and not tab.is_visible("Next job")
}

test "the chart shows a lost child, and the branch that it never released" {
  tab = open_tab("/")
  helpers.choose_job(tab, 3)
  helpers.throw_and_skip(tab, 30, 80, 0)
  expect tab.is_visible("0 of 15 opened, sheltering") and tab.has_text(css(".remark"), "open first")
  expect tab.count(css(".tree .lost")) == 1 and tab.count(css(".tree .unborn")) == 14

  // This much spin to the left flings the left child at the ground.
  helpers.choose_job(tab, 1)
  helpers.throw_and_skip(tab, 45, 70, -60)
  expect tab.count(css(".tree [transform='translate(65 19.5)'] .lost")) == 1
  expect tab.count(css(".tree [transform='translate(32.5 32.5)'] .unborn")) == 1
  expect tab.count(css(".tree .opened")) == tab.count(css(".member.open"))
}

test "the chart tells a dive from a strike, and has a key" {
  tab = open_tab("/")
  helpers.choose_job(tab, 5)

  // One of these dives onto the sign.
  helpers.throw_and_skip(tab, 60, 100, 60)
  expect tab.count(css(".tree .dive")) == 2 and tab.count(css(".tree .strike")) == 0
  helpers.choose_job(tab, 3)
  helpers.throw_and_skip(tab, 47, 83, 25)
  expect tab.count(css(".tree [transform='translate(130 6.5)'] .strike")) == 1
  expect tab.count(css(".tree .dive")) == 0
  expect tab.texts(css(".key li:has(.strike)")) == ["struck"]
  expect tab.texts(css(".key li:has(.dive)")) == ["dived"]
  expect tab.attribute(css(".key .strike"), "d") != tab.attribute(css(".key .dive"), "d")
}

test "a fine throw earns three stars, and leads on to the next job" {
  tab = open_tab("/")
  helpers.throw_and_skip(tab, 53, 77, 25)
  expect helpers.stars(tab) == "3 stars"
  tab.click("Next job")
  expect tab.is_visible("The School Run") and tab.count(css(".report")) == 0
  expect tab.is_focused(role(:button, "Throw"))
}

test "the last job has none after it" {
  tab = open_tab("/")
  helpers.choose_job(tab, 8)
  helpers.throw_and_skip(tab, 23, 88, -10)
  expect tab.is_visible("31 of 31 opened, sheltering") and not tab.is_visible("Next job")
}

test "a hint sets the foreman's angle and spin, and leaves the strength" {
  tab = open_tab("/")
  helpers.throw_and_skip(tab, 85, 30, 0)
  tab.click("Hint")
  expect helpers.readings(tab) == ["53°", "30%", "25°/s right"]
  tab.type("Strength", "77")
  tab.click("Throw")
  tab.click("Skip")
  expect tab.has_text(css(".remark"), "kettle") and not tab.is_visible("Hint")
}

test "on every job, the report is in the sky above the truck" {
  expect Job.all.all(job => spot_for(job.site()) == :top_left)
}

test "on a maker's site, the report keeps clear of the tall props" {
  places = each("4", "4 16", "6.6").words().list()
  tab = open_tab("/")
  tab.resize(940, 600)
  helpers.choose_yours(tab)
  tab.click("Edit")
  for place in places { helpers.add_prop(tab, "Lamp", place, height: "6.5") }
  tab.click("Done")
  helpers.throw_and_skip(tab, 85, 30, 0)
  lamps = tab.bounding_boxes(css(".lamp"))
  expect lamps.size == places.size
  expect not lamps.any(lamp => lamp.overlaps(tab.bounding_box(css(".report"))))
}

test "the first game in README.md comes out as it's shown there" {
  tab = open_tab("/")
  expect helpers.readings(tab) == ["45°", "65%", "none"]
  tab.click("Throw")
  expect becomes_true(15s, () => tab.count(css(".report")) == 1)
  expect helpers.score(tab) == ["70% dry", "4.61 m"] and helpers.stars(tab) == "1 star"
  expect tab.texts(css(".report dd")) == ["8.59 m", "2.39 m", "1.59 m", "4.61 m"]
  tab.click("Hint")
  expect helpers.readings(tab) == ["53°", "65%", "25°/s right"]
  tab.type("Strength", "77")
  tab.click("Throw")
  tab.click("Skip")
  expect helpers.score(tab) == ["99% dry", "6.44 m"] and helpers.stars(tab) == "3 stars"
}

test "the foreman names umbrellas that never opened, or else overlaps, if they did the most harm" {
  tab = open_tab("/")
  helpers.throw_and_skip(tab, 45, 65, 60)
  expect tab.is_visible("4 of 7 opened, sheltering") and helpers.score(tab)[0] == "25% dry"
  expect tab.texts(css(".remark")) == ["“Too many never opened. Mind where you fling them.”"]
  helpers.throw_and_skip(tab, 53, 70, 25)
  expect helpers.score(tab)[0] == "77% dry"
  expect tab.texts(css(".report dd"))[1..3] == ["1.23 m", "2.09 m"]
  expect tab.texts(css(".remark")) == ["“They're huddling. Spread them out more.”"]
}

test "a path that's wholly dry moves the foreman, and makes 100% the last goal" {
  tab = helpers.open_editor(:garden)
  helpers.enter(tab, "Path from, m", "7.00")
  helpers.enter(tab, "Path to, m", "12.00")
  tab.click("Done")
  helpers.throw_and_skip(tab, 53, 77, 25)
  expect helpers.score(tab) == ["100% dry", "5.00 m"]
  expect tab.texts(css(".remark")) == ["“Not one drop. I may cry.”"]
  expect helpers.goals(tab) == ["★ 60%", "★★ 80%", "★★★ 100%", "Best 100%"]
}
