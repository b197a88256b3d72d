// Dragging a knob in the editor. The change is only shown until it's let go, so a drag that's
// canceled has nothing to undo.
import ../editor
import ../game
import ../refusals
import ../rules/editing
import ../rules/geometry { Vector }
import ../rules/layout { Layout, Plan }
import ./camera
import ./grips { Grip }

// These are in pixels, since a finger is the same size however small the picture is.
const knob_radius = 11.0
const reach = 18.0
const slack = 5.0

data KnobDrag { pointer: Int, grip: Grip, start: Vector, wanted: Plan, has_moved: Bool = false }

var drag: KnobDrag? = none

pub live is_held = @drag is not none
pub live held_setting = @drag?.grip.setting

// The plan, its fault and the site, as they would be if any drag were let go now.
pub live shown_plan = @drag?.wanted else editor.plan
pub live shown_fault = if @drag is some(held) { held.wanted.fault() } else { refusals.fault }

pub live shown_site = if @drag is some(held) and Layout.of(held.wanted) is some(draft) {
  draft.site()
} else {
  game.site
}

// Otherwise letting go would bring back the site that the drag began on.
task cancel_if_site_or_editing_changes {
  restart on editor.plan, game.is_editing

  cancel()
}

fn site_point(event: PointerEvent) -> Vector {
  camera.site_point(event.x, event.y, event.width, 1.0)
}

fn centimeters(pixels: F64, event: PointerEvent) -> F64 { pixels * camera.width / event.width }

pub fn press(event: PointerEvent) {
  // A second finger is the start of a pinch.
  if @drag is not none { return cancel() }
  if event.button != 0 { return }
  start = site_point(event)
  grip = grips.nearest_to(
    start,
    editor.plan,
    centimeters(knob_radius, event),
    centimeters(reach, event),
  ) else return
  @drag = KnobDrag { pointer: event.id, grip, start, wanted: editor.plan }
}

pub fn follow(event: PointerEvent) {
  held = @drag else return
  if held.pointer != event.id { return }
  by = site_point(event) - held.start

  // A press that only wobbles is a tap, which mustn't cost the maker their par.
  if not held.has_moved and by.length() < centimeters(slack, event) { return }
  wanted = editing.changed(editor.plan, held.grip.setting, held.grip.dragged(editor.plan, by))
  @drag = KnobDrag { ..held, wanted, has_moved: true }
}

pub fn let_go(event: PointerEvent) {
  held = @drag else return
  if held.pointer != event.id { return }
  @drag = none
  if held.has_moved { editor.propose(held.wanted, :knob(held.grip.setting)) }
}

pub fn cancel() { @drag = none }
