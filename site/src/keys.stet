// The keyboard's shortcuts. The arrows are left to the sliders and the tabs.
import widgets/shortcuts { Command, Listener }
import ./game
import ./rules/throw { Throw }
import ./scene/knob_drag

pub type Move = throw | nudge(angle: Int, strength: Int, spin: Int)

pub const commands: List<Command<Move>> = [
  Command { id: :throw, label: "Throw, or skip to the score", keys: "t" },
  Command { id: :nudge(1, 0, 0), label: "Higher", keys: "w" },
  Command { id: :nudge(-1, 0, 0), label: "Lower", keys: "s" },
  Command { id: :nudge(0, 1, 0), label: "Harder", keys: "d" },
  Command { id: :nudge(0, -1, 0), label: "Softer", keys: "a" },
  Command { id: :nudge(0, 0, -5), label: "Spin left", keys: "q" },
  Command { id: :nudge(0, 0, 5), label: "Spin right", keys: "e" },
]

var listener = Listener()

pub fn press(event: KeyEvent) {
  if game.is_editing {
    if event.key == "Escape" { knob_drag.cancel() }
    return
  }

  move = @listener.press(event, commands) else return
  aim = game.aim
  match move {
    :throw => if not event.repeat { game.throw_or_skip() }
    :nudge(angle, strength, spin) => {
      // Even an aim that's set to what it was would put the report away.
      if spin != 0 and game.is_no_spin { return }
      game.set_aim(Throw.nearest(aim.angle + angle, aim.strength + strength, aim.spin + spin))
    }
  }
}
