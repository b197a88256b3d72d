// Keeps the second press of a double click off whatever the first one brought under the pointer.
// Stet does that for a button that's new, but not for the picture, a slider or the focus.
//
// Some elements can stay under the pointer and come to mean something else, as Throw, a prop's ✕
// and the picture can. Those give their meaning in `data-stands-for`, and are new if that or their
// place is.
import browser
import page { Rect }
import ./rules/geometry { Vector }

// A second press comes this soon after the first one's end, and within this many pixels of it.
const longest_gap = 500ms
const mouse_wobble = 5.0
const finger_wobble = 24.0

data Target { element: Element, meaning: (Text, Rect)? = none }
data Press { target: Target, spot: Vector }

var first: Press? = none
var is_on_something_new = false

// Whether the latest press was a mouse's, and not a finger's or a pen's.
pub var is_mouse = false

// Whether the latest press is to be ignored.
pub var is_stray = false

task listen {
  window.on_pointerdown(event => press(event), capture: true)
  window.on_pointerup(event => release(event), capture: true)
  window.on_touchstart(event => touch(event), capture: true, passive: false)
  window.on_mousedown(event => mouse_down(event), capture: true)
  window.on_click(event => click(event), capture: true)
  window.on_keydown(_ => wait_for_second_press.stop(), capture: true)
}

fn target_of(event: browser.PointerEvent) -> Target? {
  hit = try event.target?.as<Element>()
  element = hit.closest("[data-stands-for]") else return Target { element: hit }
  stands_for = try element.get_attribute("data-stands-for")
  box = element.get_bounding_client_rect()
  place = Rect { x: box.x, y: box.y, width: box.width, height: box.height }
  Target { element, meaning: (stands_for, place) }
}

fn Target.is_same_as(self, other: Target) -> Bool {
  @element.is_same_node(other.element) and @meaning == other.meaning
}

fn Target.has_become_another_button(self) -> Bool {
  (stood_for, _) = @meaning else return false
  @element.matches("button") and @element.get_attribute("data-stands-for") != stood_for
}

fn spot_of(event: browser.PointerEvent) -> Vector {
  Vector { x: event.client_x, y: event.client_y }
}

fn is_near_first(event: browser.PointerEvent) -> Bool {
  wobble = if event.pointer_type == "mouse" { mouse_wobble } else { finger_wobble }
  @first is some(earlier) and (spot_of(event) - earlier.spot).length() <= wobble
}

fn press(event: browser.PointerEvent) {
  target = target_of(event) else return
  @is_mouse = event.pointer_type == "mouse"
  @is_on_something_new = @first is some(earlier) and not earlier.target.is_same_as(target)
  @is_stray = @is_on_something_new and wait_for_second_press.running and is_near_first(event)
  if @is_stray { return event.stop_propagation() }
  wait_for_second_press.stop()
  @first = Press { target, spot: spot_of(event) }
}

fn release(event: browser.PointerEvent) {
  // A drag isn't the first half of a double click.
  if not @is_stray and is_near_first(event) { wait_for_second_press() }
}

action wait_for_second_press() {
  restart if running

  await sleep(longest_gap)
}

// A finger moves a slider as soon as it touches, before there's any click to ignore.
fn touch(event: TouchEvent) {
  if @is_stray { event.prevent_default() }
}

fn mouse_down(event: MouseEvent) {
  if @is_mouse {
    // Only now does the browser count a mouse's clicks, at the speed that its owner has chosen.
    @is_stray = @is_on_something_new and event.detail > 1
  } else if @first is some(tap) and tap.target.has_become_another_button() {
    // A finger has lifted by now, and Skip may have become Throw under it, as the rain ended.
    @is_stray = true
  }

  if @is_stray { event.prevent_default() }
}

fn click(event: browser.PointerEvent) {
  // A click that's made by a key has a count of 0.
  if not @is_stray or event.detail == 0 { return }
  event.prevent_default()
  event.stop_propagation()
}
