// Steps and readings that the page tests share.
import test_tabs { BrowserTab, css }

pub fn choose_job(tab: BrowserTab, number: Int) { tab.click(css("[role=tab]:nth-child({number})")) }

pub fn choose_yours(tab: BrowserTab) { choose_job(tab, 9) }

pub fn copy_to_yours(tab: BrowserTab) {
  tab.click("Copy to Yours")
  tab.click("Copy")
}

pub fn goals(tab: BrowserTab) -> List<Text> { tab.texts(css(".goals li")) }

pub const no_par = "Keep 20% dry to set a par."

// The path, the weather and each prop, as the page gives and draws them.
pub fn site(tab: BrowserTab) -> List<Text> {
  props = ".barrow, .post, .lamp, .sign"
  drawn = List.filled_by(tab.count(css(props)), i => {
    prop = css(":nth-child({i + 1} of {props})")
    "{tab.attribute(prop, "class") else ""} {tab.attribute(prop, "transform") else ""}"
  })

  tab.texts(css(".facts li")) + ["from {tab.attribute(css(".concrete"), "x") else ""}"] + drawn
}

pub fn aim(tab: BrowserTab, angle: Int, strength: Int, spin: Int) {
  tab.type("Angle", "{angle}")
  tab.type("Strength", "{strength}")
  tab.type("Spin", "{spin}")
}

// Makes a throw, and goes straight to its end.
pub fn throw_and_skip(tab: BrowserTab, angle: Int, strength: Int, spin: Int) {
  aim(tab, angle, strength, spin)
  tab.click("Throw")
  tab.click("Skip")
}

pub fn readings(tab: BrowserTab) -> List<Text> { tab.texts(css(".reading")) }

// The value of a whole-number attribute, for each of the elements that a selector matches.
pub fn numbers(tab: BrowserTab, selector: Str, name: Str) -> List<Int> {
  List.filled_by(tab.count(css(selector)), i => {
    text = tab.attribute(css(":nth-child({i + 1} of {selector})"), name) else ""
    text.to_int() else panic("{name} isn't a whole number")
  })
}

// The numbers in an attribute such as "M1 2L3 4" or "translate(1 2) rotate(3)".
pub fn figures(text: Str?) -> List<F64> {
  var spaced = ""
  for c in (text else "").chars {
    spaced.push_char(if c is '0'..='9' | '-' | '.' { c } else { ' ' })
  }

  spaced.words().list().filter_map(word => word.to_float())
}
