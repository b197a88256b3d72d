// Decides which presses count. It hears each one before the rest of the page, and ignores:
//
// - The second press of a double click or tap, if it's on something new. Stet does that for a
//   button, but not for the picture, a slider or the focus.
// - Any tap, even a single one, whose button changes its meaning before the finger lifts.
// - All but the first of a mouse's run of clicks on Throw, however long that goes on.
//
// Some elements can stay under the pointer and come to mean something else, as Throw, a prop's ✕
// and the picture can. Those give their meaning in `data-stands-for`, and are new if that or their
// place is.
//
// The browser reports a press as several events, in this order:
//
//   a mouse:   pointerdown, mousedown, pointerup, click
//   a finger:  pointerdown, touchstart, pointerup, mousedown, click
//
// Most of a press's facts are known at pointerdown, and the rest at mousedown. Each event is judged
// by those that are known when it comes.
import browser
import page { Rect }
import ./rules/geometry { Vector }
import ./scene/drags

// A second press comes this soon after the first one's end, and within this many pixels of it.
const longest_gap = 500ms
const mouse_wobble = 5.0
const finger_wobble = 24.0

data Target { element: Element, meaning: (Text, Rect)? = none }
data Landing { target: Target, spot: Vector }

// Where the last press to get past pointerdown landed. The next one is compared with it.
var first: Landing? = none

data Press {
  // These are known at pointerdown. A pen is judged as a finger is.
  is_mouse: Bool = false,
  is_on_something_new: Bool = false,
  is_soon_and_near: Bool = false,
  // These are known at mousedown.
  click_count: Int? = none,
  has_button_changed: Bool = false,
}

var latest = Press {}

// The browser counts a mouse's clicks at the speed that its owner has chosen, so that count is
// believed once there is one. Its count of taps isn't, since each browser has its own idea of a
// run.
fn Press.is_second(self) -> Bool {
  if @is_mouse and @click_count is some(count) { count > 1 } else { @is_soon_and_near }
}

fn Press.is_stray(self) -> Bool {
  (@is_on_something_new and @is_second()) or (@has_button_changed and not @is_mouse)
}

task listen {
  window.on_pointerdown(event => pointer_down(event), capture: true)
  window.on_touchstart(event => touch_start(event), capture: true, passive: false)
  window.on_mousedown(event => mouse_down(event), capture: true)
  window.on_pointerup(event => pointer_up(event), capture: true)
  window.on_click(event => click(event), capture: true)
  window.on_keydown(_ => wait_for_second_press.stop(), capture: true)
}

fn pointer_down(event: browser.PointerEvent) {
  target = target_of(event) else return
  @latest = Press {
    is_mouse: event.pointer_type == "mouse",
    is_on_something_new: @first is some(earlier) and not earlier.target.is_same_as(target),
    is_soon_and_near: wait_for_second_press.running and is_near_first(event),
  }

  if @latest.is_stray() { return event.stop_propagation() }
  wait_for_second_press.stop()
  @first = Landing { target, spot: spot_of(event) }
}

// A finger moves a slider as soon as it touches, before there's any click to ignore.
fn touch_start(event: TouchEvent) {
  if @latest.is_stray() { event.prevent_default() }
}

fn mouse_down(event: MouseEvent) {
  @latest.click_count = event.detail

  // A finger has lifted by now, and Skip may have become Throw under it, as the rain ended.
  if @first is some(landing) and landing.target.has_become_another_button() {
    @latest.has_button_changed = true
  }

  if not @latest.is_stray() { return }
  event.prevent_default()

  // A slow double click isn't known for one until now, when its second press has begun a drag.
  if is_within(event.target, ".stage > svg") { drags.cancel() }
}

fn pointer_up(event: browser.PointerEvent) {
  // A drag isn't the first half of a double click.
  if not @latest.is_stray() and is_near_first(event) { wait_for_second_press() }
}

action wait_for_second_press() {
  restart if running

  await sleep(longest_gap)
}

fn click(event: browser.PointerEvent) {
  // A click that's made by a key has a count of 0.
  if event.detail == 0 { return }
  if @latest.is_stray() {
    event.prevent_default()
    event.stop_propagation()
  } else if @latest.is_mouse and event.detail > 1 and is_within(event.target, "#throw") {
    event.prevent_default()
  }
}

fn is_within(hit: EventTarget?, selector: Str) -> Bool {
  element = hit?.as<Element>() else return false
  element.closest(selector) is not none
}

fn target_of(event: browser.PointerEvent) -> Target? {
  hit = try event.target?.as<Element>()
  element = hit.closest("[data-stands-for]") else return Target { element: hit }
  stands_for = try element.get_attribute("data-stands-for")
  box = element.get_bounding_client_rect()
  place = Rect { x: box.x, y: box.y, width: box.width, height: box.height }
  Target { element, meaning: (stands_for, place) }
}

fn Target.is_same_as(self, other: Target) -> Bool {
  @element.is_same_node(other.element) and @meaning == other.meaning
}

fn Target.has_become_another_button(self) -> Bool {
  (stood_for, _) = @meaning else return false
  @element.matches("button") and @element.get_attribute("data-stands-for") != stood_for
}

fn spot_of(event: browser.PointerEvent) -> Vector {
  Vector { x: event.client_x, y: event.client_y }
}

fn is_near_first(event: browser.PointerEvent) -> Bool {
  wobble = if event.pointer_type == "mouse" { mouse_wobble } else { finger_wobble }
  @first is some(earlier) and (spot_of(event) - earlier.spot).length() <= wobble
}

test "a press on something new is stray if it's a second one, by a mouse's count or by its timing" {
  (is_mouse, is_soon_and_near) = (each(false, true), each(false, true))
  early = Press { is_mouse, is_on_something_new: true, is_soon_and_near }
  expect early.is_stray() == is_soon_and_near
  expect Press { ..early, click_count: 1 }.is_stray() == (is_soon_and_near and not is_mouse)
  expect Press { ..early, click_count: 2 }.is_stray() == (is_soon_and_near or is_mouse)
  expect not Press { ..early, is_on_something_new: false, click_count: 2 }.is_stray()
}
