// Dragging in the picture to choose where the umbrella opens. The aim follows at once, so a drag
// that's canceled has to put it back.
import ../game
import ../rules/throw { Throw }
import ./camera

data AimDrag { pointer: Int, zoom: F64, before: game.Checkpoint }

var drag: AimDrag? = none

pub live is_held = @drag is not none

// A drag holds the camera still.
pub live held_zoom = @drag?.zoom

// Otherwise canceling would bring back an aim from another tab or site, or from before an edit.
task drop_if_tab_site_or_editing_changes {
  restart on game.selected, game.site, game.is_editing

  @drag = none
}

pub fn press(event: PointerEvent, zoom: F64) {
  if event.button != 0 or game.is_playing { return }

  // A second finger takes over the first one's drag, so that a pinch leaves the aim as it was.
  @drag = AimDrag { pointer: event.id, zoom, before: @drag?.before else game.checkpoint() }
  follow(event)
}

pub fn follow(event: PointerEvent) {
  held = @drag else return
  if held.pointer != event.id or game.is_playing { return }
  target = camera.site_point(event.x, event.y, event.width, held.zoom)
  game.set_aim(Throw.opening_at(target, game.aim.spin))
}

pub fn let_go(event: PointerEvent, is_canceled: Bool = false) {
  if @drag?.pointer != event.id { return }
  if is_canceled { cancel() } else { @drag = none }

  // The drag took the focus, and giving it back lets Space make the throw.
  if not event.touch { Window.focus("throw") }
}

pub fn cancel() {
  if @drag is some(held) { game.go_back_to(held.before) }
  @drag = none
}
