// Editing Yours: each change is saved as it's made, or else refused with its reason.
import page
import widgets/toasts
import ./format { meters }
import ./game
import ./rules/editing { Setting }
import ./rules/geometry { Vector }
import ./rules/layout { Fault, Layout, Plan }
import ./scene/grips { Grip }
import ./yours

pub live plan = yours.card.layout.plan

// Why the latest change wasn't made, and its field if it was typed.
data Refusal { fault: Fault, field: Setting? = none, is_announced: Bool = false }

var last_refusal: Refusal? = none

// A drag is only shown until it's let go, so one that's canceled has nothing to undo.
pub data Drag { pointer: Int, grip: Grip, start: Vector, wanted: Plan, has_moved: Bool = false }

pub var drag: Drag? = none

pub live shown_plan = @drag?.wanted else @plan

pub live refusal = if @drag is some(held) { held.wanted.fault() } else { @last_refusal?.fault }

// The site as it would be if the drag were let go now.
pub live shown_site = if @drag is some(held) and Layout.of(held.wanted) is some(draft) {
  draft.site()
} else {
  game.site
}

// Otherwise letting go would bring back the site that the drag began on.
task end_drag_with_site {
  restart on @plan, game.is_editing

  cancel_drag()
}

pub fn begin() {
  @last_refusal = none
  game.start_editing()
}

// The editor may have been closed, covered or scrolled away, even by the press that was refused.
task keep_reason_in_view {
  run while @last_refusal?.is_announced == false
  restart on @last_refusal, game.is_editing

  loop {
    await next_draw()
    if not is_reason_in_view() { return announce_refusal("Your last change") }
    await Window.wait_for(["click"])
  }
}

fn is_reason_in_view() -> Bool {
  box = page.rect(".refusal:not(:empty)") else return false
  (_, height) = Window.size()
  is_covered = page.exists("dialog[open]")
    or (page.rect(".toasts:has(.toast)") is some(notices) and notices.overlaps(box))
  0.0 <= box.y and box.y + box.height <= F64(height) and not is_covered
}

fn announce_refusal(change: Str) {
  refused = @last_refusal else return
  if refused.is_announced { return }
  @last_refusal = Refusal { ..refused, is_announced: true }

  // Later notices never push a warning out.
  toasts.show("{change} wasn't made. {reason(refused.fault)}", kind: :warning)
}

// A press enters what's in a field, so there may have been no time to read why that was refused.
// Only another try at the same number needs no notice.
pub fn move_on_to(setting: Setting?) {
  if @last_refusal?.field is some(field) and setting != field {
    announce_refusal("An earlier change")
  }
}

// `setting` is the number that this changes, if it's just one.
pub fn propose(wanted: Plan, setting: Setting? = none) {
  move_on_to(setting)
  @last_refusal = wanted.fault().map(fault => Refusal { fault })
  if Layout.of(wanted) is some(allowed) { yours.change_to(allowed) }
}

pub fn set(setting: Setting, value: Int) {
  propose(editing.changed(@plan, setting, value), setting: setting)
  if edit @last_refusal is some(refused) { refused.field = setting }
}

pub fn grab(pointer: Int, grip: Grip, start: Vector) {
  @drag = Drag { pointer, grip, start, wanted: @plan }
}

// A press that wobbles by less than `slack` is a tap, which mustn't cost the maker their par.
pub fn drag_to(pointer: Int, point: Vector, slack: F64) {
  held = @drag else return
  by = point - held.start
  if held.pointer != pointer or (not held.has_moved and by.length() < slack) { return }
  wanted = editing.changed(@plan, held.grip.setting, held.grip.dragged(@plan, by))
  @drag = Drag { ..held, wanted, has_moved: true }
}

pub fn let_go(pointer: Int) {
  held = @drag else return
  if held.pointer != pointer { return }
  @drag = none
  if held.has_moved { propose(held.wanted, setting: held.grip.setting) }
}

pub fn cancel_drag() { @drag = none }

pub fn reason(fault: Fault) -> Text {
  bounds = "between {meters(layout.nearest)} and {meters(layout.furthest)}"
  match fault {
    :path_out_of_bounds => "The path has to lie {bounds}."
    :path_too_short => "The path has to end at least {meters(layout.shortest_path)} past its start."
    :too_many_props => "There's room for only {layout.most_pieces} props."
    :prop_out_of_bounds => "A prop has to stand {bounds}."
    :height_out_of_bounds =>
      "A height has to be from {meters(layout.lowest)} to {meters(layout.highest)}."
    :between_steps => "Places and heights go in {layout.step} cm steps."
    :touches_truck(kind) => "The {kind.name} would touch the truck."
    :props_touch(one, other) if one == other => "Two {one.name}s would touch."
    :props_touch(one, other) => "The {one.name} and the {other.name} would touch."
    :wind => "Wind is up to 1 m/s either way, in steps of 0.05."
    :slant => "Rain slants up to 75 cm a meter either way, in steps of 5."
    :generations => "There are one to five generations."
  }
}
