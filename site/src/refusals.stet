// Why the editor's latest change wasn't made, and the notices that give the maker time to read it.
import page
import widgets/toasts
import ./format { meters }
import ./game
import ./rules/editing { Setting }
import ./rules/layout { Fault }

// Where a change was asked for: in a number's field, by its knob, or by Add or a ✕.
pub type Origin = field(Setting) | knob(Setting) | button

// `field` is the one that the refused number was typed in, if it was.
data Refusal { fault: Fault, field: Setting?, is_announced: Bool = false }

var latest: Refusal? = none

pub live fault = @latest?.fault

pub fn forget() { @latest = none }

// Takes note of a change, and of the limit that it breaks, if any.
pub fn record(origin: Origin, broken: Fault?) {
  announce_unless_retried(origin)
  field = if origin is :field(setting) { some(setting) } else { none }
  @latest = broken.map(it => Refusal { fault: it, field })
}

// A press enters what's in a field, so there may have been no time to read why that was refused
// before the next change. Only another try at the same number needs no notice.
pub fn announce_unless_retried(next: Origin) {
  refused = @latest?.field else return
  if next != :field(refused) and next != :knob(refused) { announce("An earlier change") }
}

// The editor may have been closed, covered or scrolled away, even by the press that was refused.
task keep_reason_in_view {
  run while @latest?.is_announced == false
  restart on @latest, game.is_editing

  loop {
    await next_draw()
    if not is_reason_in_view() { return announce("Your last change") }
    await Window.wait_for(["click"])
  }
}

fn is_reason_in_view() -> Bool {
  box = page.rect(".refusal:not(:empty)") else return false
  (_, height) = Window.size()
  is_covered = page.exists("dialog[open]")
    or (page.rect(".toasts:has(.toast)") is some(notices) and notices.overlaps(box))
  0.0 <= box.y and box.y + box.height <= F64(height) and not is_covered
}

fn announce(change: Str) {
  refused = @latest else return
  if refused.is_announced { return }
  @latest = Refusal { ..refused, is_announced: true }

  // Later notices never push a warning out.
  toasts.show("{change} wasn't made. {reason(refused.fault)}", kind: :warning)
}

pub fn reason(broken: Fault) -> Text {
  bounds = "between {meters(layout.nearest)} and {meters(layout.furthest)}"
  match broken {
    :path_out_of_bounds => "The path has to lie {bounds}."
    :path_too_short => "The path has to end at least {meters(layout.shortest_path)} past its start."
    :too_many_props => "There's room for only {layout.most_pieces} props."
    :prop_out_of_bounds => "A prop has to stand {bounds}."
    :height_out_of_bounds =>
      "A height has to be from {meters(layout.lowest)} to {meters(layout.highest)}."
    :between_steps => "Places and heights go in {layout.step} cm steps."
    :touches_truck(kind) => "The {kind.name} would touch the truck."
    :props_touch(one, other) if one == other => "Two {one.name}s would touch."
    :props_touch(one, other) => "The {one.name} and the {other.name} would touch."
    :wind => {
      (most, step) = (F64(layout.strongest_wind) / 100.0, F64(layout.weather_step) / 100.0)
      "Wind is up to {most} m/s either way, in steps of {step}."
    }
    :slant => {
      (most, step) = (layout.steepest_slant, layout.weather_step)
      "Rain slants up to {most} cm a meter either way, in steps of {step}."
    }
    :generations => "There are one to five generations."
  }
}
