// The mouse and the fingers of the page tests, and the places that they press.
import test_tabs { BrowserTab, css, role, wait }
import ./rules/geometry { Vector }

pub fn picture() -> Text { role(:img, "The building site") }

// Scrolls the target into view, and gives its middle.
pub fn spot_on(tab: BrowserTab, target: Str) -> Vector {
  tab.hover(target)
  box = tab.bounding_box(target)
  Vector { x: box.x + box.width / 2.0, y: box.y + box.height / 2.0 }
}

// Where in the window a point of the site is, when the camera hasn't pulled back.
pub fn spot_in_picture(tab: BrowserTab, x: F64, y: F64) -> Vector {
  box = tab.bounding_box(css(".stage > svg"))
  Vector { x: box.x, y: box.y } + Vector { x: x + 60.0, y: 790.0 - y } * (box.width / 1800.0)
}

// A mouse or a finger. Fingers that are down together need different numbers.
pub data Pointer { tab: BrowserTab, is_finger: Bool = false, number: Int = 1 }

pub fn two_fingers(tab: BrowserTab) -> (Pointer, Pointer) {
  (Pointer { tab, is_finger: true }, Pointer { tab, is_finger: true, number: 2 })
}

fn Pointer.move_within(self, target: Str, x: F64, y: F64) {
  if @is_finger {
    @tab.finger_move(target, x, y, finger: @number)
  } else {
    @tab.point_at(target, x, y)
  }
}

fn Pointer.press_within(self, target: Str, x: F64, y: F64) {
  if @is_finger { return @tab.finger_down(target, x, y, finger: @number) }
  @tab.point_at(target, x, y)
  @tab.pointer_down()
}

pub fn Pointer.release(self) {
  if @is_finger { @tab.finger_up(finger: @number) } else { @tab.pointer_up() }
}

pub fn Pointer.click_on(self, target: Str) {
  if @is_finger { @tab.tap(target) } else { @tab.click(target) }
}

// The next three steps go by points of the site, in centimeters.

pub fn Pointer.move_on_site(self, x: F64, y: F64) { @move_within(picture(), x, -y) }

pub fn Pointer.press_on_site(self, x: F64, y: F64) { @press_within(picture(), x, -y) }

// Presses at the first point, moves through the others, and lets go.
pub fn Pointer.drag(self, points: [(F64, F64)]) {
  for i, (x, y) in points {
    if i == 0 { @press_on_site(x, y) } else { @move_on_site(x, y) }
  }

  @release()
}

// The rest go by spots, which are pixels of the window. They never scroll, and press whatever is
// there.

fn Pointer.surface(self) -> Text {
  if @tab.count(css("dialog[open]")) > 0 { css("dialog[open]") } else { css("html") }
}

fn Pointer.on_surface(self, spot: Vector) -> Vector {
  box = @tab.bounding_box(@surface())
  spot - Vector { x: box.x, y: box.y }
}

pub fn Pointer.move_to(self, spot: Vector) {
  to = @on_surface(spot)
  @move_within(@surface(), to.x, to.y)
}

pub fn Pointer.press(self, spot: Vector) {
  at = @on_surface(spot)
  @press_within(@surface(), at.x, at.y)
}

pub fn Pointer.click(self, spot: Vector) {
  @press(spot)
  @release()
}

// A finger never comes down twice on quite the same spot.
pub const usual_slip = Vector { x: 3.0, y: 2.0 }

// A finger's second tap comes after `gap`, and `slip` from its first. A mouse uses neither.
pub fn Pointer.double_click(self, spot: Vector, gap: Duration = 200ms, slip: Vector = usual_slip) {
  if @is_finger {
    @click(spot)
    wait(gap)
    @click(spot + slip)
  } else {
    @move_to(spot)
    @tab.double_click(@surface())
  }
}
