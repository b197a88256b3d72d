import test_tabs { css, open_tab }
import ../devices { Device, desktop, phone }
import ../helpers { at_par, goals, lamp_and_barrow, no_par, open_editor, refusal, site }
import ../pointers { Pointer, two_fingers }

with test_tabs

const narrow_screen = Device { ..phone, height: 800 }

test "a mouse or a finger moves and resizes props, and sets the path and the weather" {
  is_finger = each(false, true)
  tab = open_editor(:proved, device: if is_finger { narrow_screen } else { desktop })
  pointer = Pointer { tab, is_finger }
  pointer.drag([(770.0, 50.0), (1470.0, 120.0)])
  expect goals(tab) == [no_par] and tab.count(css(".member")) == 0
  pointer.drag([(1200.0, 500.0), (1250.0, 300.0)])
  pointer.drag([(1200.0, 160.0), (1000.0, 160.0)])
  pointer.drag([(600.0, -70.0), (450.0, -70.0)])
  pointer.drag([(1400.0, -70.0), (1650.0, 0.0)])
  pointer.drag([(345.0, 735.0), (750.0, 735.0)])
  pointer.drag([(1524.0, 735.0), (1110.0, 735.0)])
  expect tab.value("Lamp 2 height").to_float() == 3.0 and tab.value("Rain, cm/m") == "-75"
  tab.reload()
  helpers.choose_yours(tab)
  expect site(tab) == [
    "12.00 m of path", "15 umbrellas", "Wind 1.00 m/s →", "Rain 75 cm/m ↙", "from 450",
    "barrow translate(1500 0)", "lamp translate(1000 -300)",
  ]
}

test "a drag is shown as it goes, and changes nothing if it's canceled" {
  tab = open_editor(:proved, device: narrow_screen)
  (finger, second) = two_fingers(tab)
  before = (tab.screen(), tab.stored(:local, "your-site"))
  finger.press_on_site(800.0, 40.0)
  finger.move_on_site(1000.0, 40.0)
  expect site(tab).has("barrow translate(1000 0)")
  match each("browser", "escape", "second finger") {
    "browser" => tab.cancel_touch()
    "escape" => {
      tab.press("escape")
      finger.release()
    }
    else => {
      second.press_on_site(1200.0, 300.0)
      finger.release()
      second.release()
    }
  }

  expect site(tab) == lamp_and_barrow and goals(tab) == at_par and tab.count(css(".member")) == 15
  expect (tab.screen(), tab.stored(:local, "your-site")) == before
}

test "a wobbly tap, a drag that comes back and a drag that's refused all leave the par" {
  tab = open_editor(:proved)
  mouse = Pointer { tab }
  tab.resize(390, 800)
  mouse.drag([(800.0, 40.0), (815.0, 40.0)])
  mouse.drag([(800.0, 40.0), (1000.0, 40.0), (800.0, 40.0)])
  expect refusal(tab) == ""
  mouse.drag([(800.0, 40.0), (1000.0, 40.0), (1200.0, 40.0)])
  expect refusal(tab) == "The lamp and the barrow would touch."
  mouse.drag([(1200.0, 500.0), (1200.0, -100.0)])
  expect refusal(tab) == "A height has to be from 1.00 m to 6.50 m."
  mouse.drag([(600.0, -70.0), (1600.0, -70.0)])
  expect refusal(tab) == "The path has to end at least 3.00 m past its start."
  expect site(tab) == lamp_and_barrow and goals(tab) == at_par
}

test "a drag ends if another of the browser's tabs changes the site" {
  tab = open_editor(:proved)
  mouse = Pointer { tab }
  mouse.press_on_site(1200.0, 300.0)
  mouse.move_on_site(1300.0, 300.0)
  other = open_tab("/")
  helpers.choose_yours(other)
  other.click("Edit")
  other.click("Remove Lamp 2")
  mouse.move_on_site(1400.0, 300.0)
  mouse.release()
  expect site(tab) == lamp_and_barrow[..6] and site(other) == lamp_and_barrow[..6]
}

test "the arrow keys step a field" {
  tab = open_editor(:proved)
  tab.press_in("Barrow 1 place", "up")
  tab.press_in("Wind, m/s", "down")
  expect site(tab).has("barrow translate(810 0)") and site(tab).has("Wind 0.55 m/s ←")
}

test "a drag that starts with a number still being typed keeps both" {
  tab = open_editor(:proved)
  mouse = Pointer { tab }
  tab.type("Path from, m", "5")
  mouse.drag([(800.0, 40.0), (1000.0, 40.0)])
  expect site(tab).has("from 500") and site(tab).has("barrow translate(1000 0)")
}
