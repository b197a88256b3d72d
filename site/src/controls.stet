// The sliders that aim a throw, and the button that makes it.
import icons { Icon }
import ./game
import ./rules/throw { Throw }

pub view Controls() {
  aim = game.aim

  <form on.submit={game.throw_or_skip()}>
    <Slider
      label="Angle"
      reading="{aim.angle}°"
      low={throw.lowest_angle}
      high={throw.highest_angle}
      setting={aim.angle}
      on.slide={game.set_aim(Throw.nearest(value, aim.strength, aim.spin))}
    />
    <Slider
      label="Strength"
      reading="{aim.strength}%"
      low={throw.least_strength}
      high={throw.full_strength}
      setting={aim.strength}
      on.slide={game.set_aim(Throw.nearest(aim.angle, value, aim.spin))}
    />
    <Slider
      label="Spin"
      reading={spin_reading(aim.spin)}
      low={-throw.fastest_spin}
      high={throw.fastest_spin}
      setting={aim.spin}
      disabled={game.is_no_spin}
      on.slide={game.set_aim(Throw.nearest(aim.angle, aim.strength, value))}
    />
    <button
      id="throw"
      class="throw"
      class.primary={not game.is_playing}
      autofocus
      data-stands-for={if game.is_playing { "skip" } else { "throw" }}
    >
      if game.is_playing {
        <Icon name={icons.fast_forward}/>
        "Skip"
      } else {
        <Icon name={icons.umbrella}/>
        "Throw"
      }
    </button>
  </form>
}

view Slider(
  label: Str,
  reading: Str,
  low: Int,
  high: Int,
  setting: Int,
  disabled: Bool = false,
  on.slide: Int,
) {
  <label>
    <span class="caption">{label} <span class="reading">{reading}</span></span>
    <input
      type="range"
      aria-label={label}
      aria-valuetext={reading}
      min={low}
      max={high}
      value={setting}
      disabled={disabled}
      on.input={on.slide(value)}
    />
  </label>
}

fn spin_reading(spin: Int) -> Text {
  if spin == 0 { "none" } else if spin < 0 { "{-spin}°/s left" } else { "{spin}°/s right" }
}
