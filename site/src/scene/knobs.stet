// The knobs that a site is laid out by.
import ../format { point }
import ../rules/layout
import ./grips { Grip }
import ./knob_drag
import ./props { PropPicture }

pub view Knobs() {
  plan = knob_drag.shown_plan
  held = knob_drag.held_setting
  is_refused = held is not none and knob_drag.shown_fault is not none

  <g class="knobs">
    <Track grip={grips.wind} most={layout.strongest_wind} name="Wind"/>
    <Track grip={grips.rain} most={layout.steepest_slant} name="Rain"/>
    if is_refused and held is some(:place(at) | :height(at)) and plan.pieces[at].height >= 0 {
      <g class="refused-prop"><PropPicture prop={plan.pieces[at].prop()}/></g>
    }
    for grip in grips.all_of(plan) key grip.setting {
      <g
        class="grip"
        class.held={held == grip.setting}
        class.refused={held == grip.setting and is_refused}
        transform="translate({point(grip.knob(plan))})"
      >
        <g class="face">
          <circle r="20"/>
          match grip.setting {
            :place(at) => <text y="9">"{at + 1}"</text>
            :height(_) => <path d="M-7-4l7-7l7 7M-7 4l7 7l7-7"/>
            else => <path d="M-4-7l-7 7l7 7M4-7l7 7l-7 7"/>
          }
        </g>
      </g>
    }
  </g>
}

view Track(grip: Grip, most: Int, name: Str) {
  (left, right) = (grip.knob_at(-most), grip.knob_at(most))

  <path class="track" d="M{point(left)}L{point(right)}M{point(grip.zero)}m0-14v28"/>
  <text class="track-name" x={left.x - 48.0} y={-left.y}>{name}</text>
}
