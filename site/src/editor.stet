// Editing Yours: each change is made at once, or else refused with its reason.
import widgets/toasts
import ./format { meters }
import ./game
import ./rules/layout { Fault, Layout, Plan }
import ./yours

pub live plan = yours.card.layout.plan

// Why the latest change wasn't made.
pub var refusal: Fault? = none

pub fn begin() {
  @refusal = none
  game.start_editing()
}

pub fn finish() {
  // Pressing Done enters what's in a field, so there may have been no time to read this.
  if @refusal is some(fault) { toasts.show("Your last change wasn't made. {reason(fault)}") }
  game.stop_editing()
}

pub fn propose(wanted: Plan) {
  @refusal = wanted.fault()
  if Layout.of(wanted) is some(allowed) { yours.change_to(allowed) }
}

pub fn reason(fault: Fault) -> Text {
  bounds = "between {meters(layout.nearest)} and {meters(layout.furthest)}"
  match fault {
    :path_out_of_bounds => "The path has to lie {bounds}."
    :path_too_short => "The path has to end at least {meters(layout.shortest_path)} past its start."
    :too_many_props => "There's room for only {layout.most_pieces} props."
    :prop_out_of_bounds => "A prop has to stand {bounds}."
    :height_out_of_bounds =>
      "A height has to be from {meters(layout.lowest)} to {meters(layout.highest)}."
    :between_steps => "Places and heights go in {layout.step} cm steps."
    :touches_truck(kind) => "The {kind.name} would touch the truck."
    :props_touch(one, other) if one == other => "Two {one.name}s would touch."
    :props_touch(one, other) => "The {one.name} and the {other.name} would touch."
    :wind => "Wind is up to 1 m/s either way, in steps of 0.05."
    :slant => "Rain slants up to 75 cm a meter either way, in steps of 5."
    :generations => "There are one to five generations."
  }
}
