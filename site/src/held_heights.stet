// The heights that the page keeps during a drag. The picture would move if the briefing above it
// were rewrapped, or if a page that's been scrolled got shorter, as it does when aiming puts the
// report away.
import page
import ./scene/aim_drag
import ./scene/knob_drag

data Heights { whole_page: F64, briefing: F64 }

var at_press: Heights? = none

live held = if aim_drag.is_held or knob_drag.is_held { @at_press } else { none }

// These are in pixels, and are none between drags.
pub live whole_page = @held?.whole_page
pub live briefing = @held?.briefing

// This has to come before the press has changed anything.
pub fn measure() { @at_press = current() }

fn current() -> Heights? {
  Heights {
    whole_page: try page.rect("main")?.height,
    briefing: try page.rect(".briefing")?.height,
  }
}
