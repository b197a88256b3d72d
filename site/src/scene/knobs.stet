// The knobs that a site is laid out by, and the pointer that drags them.
import ../editor
import ../format { point }
import ../rules/geometry { Vector }
import ../rules/layout
import ./camera
import ./grips { Grip }
import ./props { PropPicture }

// These are in pixels, since a finger is the same size however small the picture is.
const knob_radius = 11.0
const reach = 18.0
const slack = 5.0

fn site_point(event: PointerEvent) -> Vector {
  camera.site_point(event.x, event.y, event.width, 1.0)
}

fn centimeters(pixels: F64, event: PointerEvent) -> F64 { pixels * camera.width / event.width }

pub fn press(event: PointerEvent) {
  // A second finger is the start of a pinch.
  if editor.drag is not none { return editor.cancel_drag() }
  if event.button != 0 { return }
  at = site_point(event)
  grip = grips.nearest_to(
    at,
    editor.plan,
    centimeters(knob_radius, event),
    centimeters(reach, event),
  ) else return
  editor.grab(event.id, grip, at)
}

pub fn follow(event: PointerEvent) {
  editor.drag_to(event.id, site_point(event), centimeters(slack, event))
}

pub view Knobs() {
  plan = editor.shown_plan
  held = editor.drag?.grip.setting
  is_refused = held is not none and editor.refusal is not none

  <g class="knobs">
    <Track grip={grips.wind} most={layout.strongest_wind} name="Wind"/>
    <Track grip={grips.rain} most={layout.steepest_slant} name="Rain"/>
    if is_refused and held is some(:place(at) | :height(at)) and plan.pieces[at].height >= 0 {
      <g class="refused-prop"><PropPicture prop={plan.pieces[at].prop()}/></g>
    }
    for grip in grips.all_of(plan) key grip.setting {
      <g
        class="grip"
        class.held={held == grip.setting}
        class.refused={held == grip.setting and is_refused}
        transform="translate({point(grip.knob(plan))})"
      >
        <g class="face">
          <circle r="20"/>
          match grip.setting {
            :place(at) => <text y="9">"{at + 1}"</text>
            :height(_) => <path d="M-7-4l7-7l7 7M-7 4l7 7l7-7"/>
            else => <path d="M-4-7l-7 7l7 7M4-7l7 7l-7 7"/>
          }
        </g>
      </g>
    }
  </g>
}

view Track(grip: Grip, most: Int, name: Str) {
  (left, right) = (grip.knob_at(-most), grip.knob_at(most))

  <path class="track" d="M{point(left)}L{point(right)}M{point(grip.zero)}m0-14v28"/>
  <text class="track-name" x={left.x - 48.0} y={-left.y}>{name}</text>
}
