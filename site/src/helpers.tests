// Steps and readings that the page tests share.
import test_tabs { BrowserTab, css, wait }
import ./devices { Device, desktop, open_on }

// Scrolls the page down, by default to its foot.
pub fn scroll_down(tab: BrowserTab, pixels: F64 = 2000.0) {
  tab.scroll_by(css(".stage"), 0.0, pixels)
  wait(1s)
}

pub fn choose_job(tab: BrowserTab, number: Int) { tab.click(css("[role=tab]:nth-child({number})")) }

pub fn choose_yours(tab: BrowserTab) { choose_job(tab, 9) }

pub fn choose_challenge(tab: BrowserTab) { choose_job(tab, 10) }

pub fn copy_to_yours(tab: BrowserTab) {
  tab.click("Copy to Yours")
  tab.click("Copy")
}

pub fn enter(tab: BrowserTab, field: Str, text: Str) {
  tab.type(field, text)
  tab.press_in(field, "enter")
}

pub fn add_prop(tab: BrowserTab, kind: Str, place: Str, height: Str? = none) {
  tab.type("New prop", kind)
  tab.type("New prop's place", place)
  if height is some(text) { tab.type("New prop's height", text) }
  tab.click("Add")
}

pub fn refusal(tab: BrowserTab) -> Text { tab.texts(css(".refusal")).join("") }

// Lays out the site with the lamp and the barrow, in a browser whose Yours is still as it began.
pub fn lay_out_lamp_and_barrow(tab: BrowserTab) {
  choose_yours(tab)
  tab.click("Edit")
  enter(tab, "Path from, m", "6")
  enter(tab, "Path to, m", "14.00")
  enter(tab, "Wind, m/s", "-0.5")
  enter(tab, "Rain, cm/m", "40")
  enter(tab, "Generations", "4")
  enter(tab, "Barrow 2 place", "8")
  tab.click("Remove Post 1")
  add_prop(tab, "Lamp", "12", height: "5")
  tab.click("Done")
}

pub const lamp_and_barrow: List<Text> = [
  "8.00 m of path", "15 umbrellas", "Wind 0.50 m/s ←", "Rain 40 cm/m ↘", "from 600",
  "barrow translate(800 0)", "lamp translate(1200 -500)",
]

// Its goals and best on Yours, after 50/80/0.
pub const at_par: List<Text> = ["★ 48%", "★★ 64%", "★★★ 79%", "Best 79%"]

// `proved` is the lamp and the barrow, with 50/80/0 as its par. `full` is Job 8 with three more
// props, so that a phone has to scroll between the picture, the reason and Add.
pub type SiteToEdit = garden | job_8 | full | proved

// Opens the page, puts a site on Yours, and presses Edit.
pub fn open_editor(start: SiteToEdit, device: Device = desktop) -> BrowserTab {
  tab = open_on(device)
  match start {
    :garden => choose_yours(tab)
    :job_8 | :full => {
      choose_job(tab, 8)
      copy_to_yours(tab)
    }
    :proved => {
      lay_out_lamp_and_barrow(tab)
      throw_and_skip(tab, 50, 80, 0)
    }
  }

  tab.click("Edit")
  if start == :full {
    for _ in 0..3 { tab.click("Add") }
  }

  tab
}

pub fn goals(tab: BrowserTab) -> List<Text> { tab.texts(css(".goals li")) }

pub const no_par = "Keep 20% dry to set a par."

// The path, the weather and each prop, as the page gives and draws them.
pub fn site(tab: BrowserTab) -> List<Text> {
  props = ".barrow, .post, .lamp, .sign"
  drawn = List.filled_by(tab.count(css(props)), i => {
    prop = css(":nth-child({i + 1} of {props})")
    "{tab.attribute(prop, "class") else ""} {tab.attribute(prop, "transform") else ""}"
  })

  tab.texts(css(".facts li")) + ["from {tab.attribute(css(".concrete"), "x") else ""}"] + drawn
}

pub fn aim(tab: BrowserTab, angle: Int, strength: Int, spin: Int) {
  tab.type("Angle", "{angle}")
  tab.type("Strength", "{strength}")
  tab.type("Spin", "{spin}")
}

// Makes a throw, and goes straight to its end.
pub fn throw_and_skip(tab: BrowserTab, angle: Int, strength: Int, spin: Int) {
  aim(tab, angle, strength, spin)
  tab.click("Throw")
  tab.click("Skip")
}

pub fn readings(tab: BrowserTab) -> List<Text> { tab.texts(css(".reading")) }

// The report's percentage and dry length, and what it says of par, if anything.
pub fn score(tab: BrowserTab) -> List<Text> { tab.texts(css(".percent, dd.total, .par")) }

pub fn stars(tab: BrowserTab) -> Text? { tab.attribute(css(".report .stars"), "aria-label") }

// Presses Share, and gives the link from its "/?" on.
pub fn share(tab: BrowserTab, within: Str = ".report") -> Text {
  tab.click(css("{within} button", text: "Share"))
  (_, query) = (tab.copied() else "").cut('?')
  "/?{query else panic("no link was copied")}"
}

// The value of a whole-number attribute, for each of the elements that a selector matches.
pub fn numbers(tab: BrowserTab, selector: Str, name: Str) -> List<Int> {
  List.filled_by(tab.count(css(selector)), i => {
    text = tab.attribute(css(":nth-child({i + 1} of {selector})"), name) else ""
    text.to_int() else panic("{name} isn't a whole number")
  })
}

// The numbers in an attribute such as "M1 2L3 4" or "translate(1 2) rotate(3)".
pub fn figures(text: Str?) -> List<F64> {
  var spaced = ""
  for c in (text else "").chars {
    spaced.push_char(if c is '0'..='9' | '-' | '.' { c } else { ' ' })
  }

  spaced.words().list().filter_map(word => word.to_float())
}
