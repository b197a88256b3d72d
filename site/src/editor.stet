// Editing Yours: each change is saved as it's made, or else refused.
import ./game
import ./refusals { Origin }
import ./rules/editing { Setting }
import ./rules/layout { Layout, Plan }
import ./yours

pub live plan = yours.card.layout.plan

pub fn begin() {
  refusals.forget()
  game.start_editing()
}

pub fn propose(wanted: Plan, origin: Origin) {
  refusals.record(origin, wanted.fault())
  if Layout.of(wanted) is some(allowed) { yours.change_to(allowed) }
}

pub fn set(setting: Setting, value: Int) {
  propose(editing.changed(@plan, setting, value), :field(setting))
}
