// What a pointer does in the picture. A press begins one of two drags: of a knob while the site is
// being edited, and otherwise of the aim. Both hear the rest, and do nothing unless they're held.
import ../game
import ../held_heights
import ./aim_drag
import ./knob_drag

pub fn press(event: PointerEvent, zoom: F64) {
  held_heights.measure()
  if game.is_editing { knob_drag.press(event) } else { aim_drag.press(event, zoom) }
}

pub fn follow(event: PointerEvent) {
  aim_drag.follow(event)
  knob_drag.follow(event)
}

pub fn let_go(event: PointerEvent) {
  aim_drag.let_go(event)
  knob_drag.let_go(event)
}

// The browser has taken this pointer away, as it does for a pinch.
pub fn lose(event: PointerEvent) {
  aim_drag.let_go(event, is_canceled: true)
  knob_drag.cancel()
}

// Undoes any drag, whichever pointer is making it.
pub fn cancel() {
  aim_drag.cancel()
  knob_drag.cancel()
}
