import test_tabs { css, open_tab, role, wait }
import ./helpers {
  add_prop, at_par, enter, goals, lamp_and_barrow, no_par, open_editor, score, site, throw_and_skip,
}
import ./pointers { Pointer }

with test_tabs

test "a site that's laid out by numbers gets its goals from the best throw, and survives a reload" {
  tab = open_tab("/")
  helpers.lay_out_lamp_and_barrow(tab)
  expect site(tab) == lamp_and_barrow and tab.is_focused(role(:button, "Throw"))
  throw_and_skip(tab, 45, 65, 0)
  expect score(tab) == ["44% dry", "3.53 m"]
    and goals(tab) == ["★ 27%", "★★ 36%", "★★★ 44%", "Best 44%"]
  throw_and_skip(tab, 50, 80, 0)
  expect score(tab) == ["79% dry", "6.34 m"] and goals(tab) == at_par
  throw_and_skip(tab, 45, 65, 0)
  tab.reload()
  helpers.choose_yours(tab)
  expect site(tab) == lamp_and_barrow and goals(tab) == at_par
}

test "a change clears the goals, the best and the last throw, and keeps the aim" {
  tab = open_editor(:proved)
  enter(tab, "Path from, m", "6.0")
  expect goals(tab) == at_par and tab.count(css(".member")) == 15
  add_prop(tab, "Post", "7", height: "6.5")
  expect goals(tab) == [no_par] and tab.count(css(".member, .ruler")) == 0
  tab.click("Done")
  expect helpers.readings(tab) == ["50°", "80%", "none"]
  tab.click("Throw")
  tab.click("Skip")
  expect tab.is_visible("0 of 15 opened, sheltering") and tab.count(css(".tree .strike")) == 1
  expect not tab.is_visible("Hint") and not tab.is_visible("Share")
}

test "a prop that would touch another is refused, which leaves the par" {
  (kind, refused, allowed, why) = each(
    ("Barrow", ("9.1", ""), ("9.2", ""), "Two barrows would touch."),
    ("Post", ("11.5", "4.8"), ("11.5", "4.7"), "The post and the lamp would touch."),
    ("Lamp", ("4", "1"), ("4", "1.3"), "The lamp would touch the truck."),
  )

  tab = open_editor(:proved)
  add_prop(tab, kind, refused.0, height: if kind == "Barrow" { none } else { some(refused.1) })
  expect helpers.refusal(tab) == why and site(tab) == lamp_and_barrow and goals(tab) == at_par
  add_prop(tab, kind, allowed.0, height: if kind == "Barrow" { none } else { some(allowed.1) })
  expect helpers.refusal(tab) == "" and site(tab).size == 8 and goals(tab) == [no_par]
}

test "a number that breaks a limit is refused with its reason, and its field is put back" {
  tab = open_editor(:proved)
  tries = [
    ("Path to, m", "8.9", "The path has to end at least 3.00 m past its start."),
    ("Path from, m", "3.9", "The path has to lie between 4.00 m and 16.50 m."),
    ("Barrow 1 place", "16.6", "A prop has to stand between 4.00 m and 16.50 m."),
    ("Barrow 1 place", "8.05", "Places and heights go in 10 cm steps."),
    ("Lamp 2 height", "6.6", "A height has to be from 1.00 m to 6.50 m."),
    ("Wind, m/s", "1.05", "Wind is up to 1 m/s either way, in steps of 0.05."),
    ("Rain, cm/m", "-80", "Rain slants up to 75 cm a meter either way, in steps of 5."),
    ("Generations", "6", "There are one to five generations."),
  ]

  for (field, text, why) in tries {
    before = tab.value(field)
    enter(tab, field, text)
    expect helpers.refusal(tab) == why and tab.value(field) == before
    expect site(tab) == lamp_and_barrow and goals(tab) == at_par
  }
}

test "a number that's refused as Done is pressed still gets its reason" {
  tab = open_editor(:proved)
  tab.type("Generations", "0")
  tab.click("Done")
  expect tab.has_text(css(".toast"), "one to five generations") and goals(tab) == at_par
}

test "Add doesn't fall back on an earlier place if what's typed can't be read" {
  tab = open_editor(:proved)
  for place in ["9.205", "", "9.25"] {
    add_prop(tab, "Barrow", place)
    expect site(tab) == lamp_and_barrow and goals(tab) == at_par
  }

  add_prop(tab, "Barrow", "9.2")
  expect site(tab).last() == "barrow translate(920 0)"
}

test "Add finds room for a prop, until there are eight" {
  tab = open_editor(:proved)
  for _ in 0..7 { tab.click("Add") }
  expect tab.count(css(".barrow")) == 7 and helpers.refusal(tab) == "There's room for only 8 props."
}

test "a par has to score 20%" {
  tab = open_editor(:garden)
  tab.click("Remove Post 1")
  tab.click("Remove Barrow 1")
  for (field, text) in [
    ("Generations", "1"), ("Rain, cm/m", "0"), ("Path from, m", "4"), ("Path to, m", "12.5"),
  ] {
    enter(tab, field, text)
  }

  tab.click("Done")
  expect site(tab) == ["8.50 m of path", "1 umbrella", "No wind", "Upright rain", "from 400"]
  throw_and_skip(tab, 45, 65, 0)
  expect tab.count(css(".member")) == 1 and score(tab) == ["20% dry", "1.70 m"]
  expect goals(tab) == ["★ 12%", "★★ 16%", "★★★ 20%", "Best 20%"]

  tab.click("Edit")
  enter(tab, "Path to, m", "12.6")
  tab.click("Done")
  throw_and_skip(tab, 45, 65, 0)
  expect goals(tab) == [no_par, "Best 19%"] and not tab.is_visible("Share")
  expect tab.has_text(css(".remark"), "one umbrella")
}

test "while editing, nothing aims or throws, and a throw that was in the air still counts" {
  tab = open_tab("/")
  helpers.choose_yours(tab)
  helpers.aim(tab, 53, 77, 25)
  tab.click("Throw")
  tab.click("Edit")
  for key in ["w", "d", "e", "t"] { tab.press(key) }
  Pointer { tab }.drag([(900.0, 500.0)])
  wait(12s)
  expect tab.count(css(".report, .sights, #throw")) == 0 and goals(tab).last() == "Best 99%"
  tab.click("Done")
  expect helpers.readings(tab) == ["53°", "77%", "25°/s right"] and tab.is_visible("Throw")
}

test "choosing another tab ends the editing" {
  tab = open_editor(:proved)
  helpers.choose_job(tab, 1)
  expect tab.is_visible("Throw") and not tab.is_visible("Done")
}

test "a field that's left empty gets its number back, with no reason, and leaves the best" {
  tab = open_tab("/")
  helpers.choose_yours(tab)
  throw_and_skip(tab, 53, 77, 25)
  tab.click("Edit")
  tab.type("Path to, m", "")
  tab.press("tab")
  expect tab.value("Path to, m") == "12.70" and helpers.refusal(tab) == ""
  expect tab.count(css(".toast, [role=alert]:not(:empty)")) == 0 and goals(tab).last() == "Best 99%"
}

test "Enter on a prop's ✕ leaves the focus on the next one's, where it works again at once" {
  tab = open_editor(:job_8)
  before = site(tab)
  tab.press_in("Remove Post 2", "enter")
  expect site(tab) == before[..6] + before[7..] and tab.is_focused("Remove Sign 2")
  tab.press("enter")
  expect site(tab) == before[..6] + before[8..]
}
