// The picture of the site, in which the aim can be dragged.
import page
import ../double_clicks
import ../game
import ../rules/jobs { Job }
import ../rules/throw { Throw }
import ./backdrop { Backdrop }
import ./camera
import ./clouds { Clouds }
import ./knob_drag
import ./knobs { Knobs }
import ./props { Concrete, PropPicture, Thrower, Windsock }
import ./rainfall { Damage, Rain, Ruler }
import ./sights { Sights }
import ./strays { Strays }
import ./umbrellas { FamilyPicture, UmbrellaPicture }

// A drag holds the camera still, and remembers what to go back to if the browser cancels it.
data Drag { pointer: Int, zoom: F64, before: game.Checkpoint }

var drag: Drag? = none

live zoom = @drag?.zoom else camera.zoom_for(height_to_show())

// A drag holds these heights too. The picture would move if the briefing above it were rewrapped,
// or if a page that's been scrolled got shorter, as it does when aiming puts the report away.
pub data Heights { page: F64, briefing: F64 }

var heights_at_press: Heights? = none

pub live held_heights = if @drag is none and knob_drag.held_setting is none {
  none
} else {
  @heights_at_press
}

fn measure_heights() -> Heights? {
  (whole, briefing) = (try page.rect("main"), try page.rect(".briefing"))
  Heights { page: whole.height, briefing: briefing.height }
}

// Otherwise canceling a drag would carry the last job's aim over to this one.
task end_drag_with_job {
  restart on game.selected, game.site, game.is_editing

  @drag = none
}

fn height_to_show() -> F64 {
  if game.is_editing { return 0.0 }
  if game.phase != :aiming {
    return game.outcome?.family.height_from(game.whole_tick) else 0.0
  }

  first = game.aim.launch()
  first.pose_at(first.top_tick() else 0).hub.y
}

fn start_drag(event: PointerEvent) {
  @heights_at_press = measure_heights()
  if game.is_editing { return knob_drag.press(event) }
  if event.button != 0 or game.is_playing { return }

  // A second finger takes over the first one's drag, so that a pinch leaves the aim as it was.
  @drag = Drag { pointer: event.id, zoom: @zoom, before: @drag?.before else game.checkpoint() }
  follow_drag(event)
}

// A slow double click isn't known for one until its second press has begun a drag.
fn undo_stray_press() {
  if not double_clicks.is_stray { return }
  knob_drag.cancel()
  if @drag is some(held) { game.go_back_to(held.before) }
  @drag = none
}

fn follow_drag(event: PointerEvent) {
  if game.is_editing { return knob_drag.follow(event) }
  if @drag?.pointer != event.id or game.is_playing { return }
  target = camera.site_point(event.x, event.y, event.width, @zoom)
  game.set_aim(Throw.opening_at(target, game.aim.spin))
}

fn end_drag(event: PointerEvent, is_canceled: Bool) {
  if game.is_editing {
    return if is_canceled { knob_drag.cancel() } else { knob_drag.let_go(event) }
  }

  held = @drag else return
  if held.pointer != event.id { return }
  if is_canceled { game.go_back_to(held.before) }
  @drag = none

  // The drag took the focus, and giving it back lets Space make the throw.
  if not event.touch { Window.focus("throw") }
}

pub view Stage() {
  // A maker's site has the first job's sky and street.
  scenery = if game.selected is :job(job) { job } else { Job.garden }

  <div class="stage sky-{scenery.name} {game.phase.name}" class.dragged={@drag is not none}>
    <svg
      viewBox="{camera.left} {camera.top} {camera.width} {camera.height}"
      role="img"
      aria-label="The building site"
      data-stands-for="zoom {@zoom}"
      on.pointerdown={start_drag(event)}
      on.mousedown={undo_stray_press()}
      on.pointermove={follow_drag(event)}
      on.pointerup={end_drag(event, false)}
      on.pointercancel={end_drag(event, true)}
    >
      <Clouds
        key={game.selected}
        slant={knob_drag.shown_site.slant}
        is_overhead={game.phase is not :aiming | :editing}
      />
      <g class="world" style.scale={@zoom} style.transform-origin="{camera.middle}px 0">
        <Backdrop is_seaside={scenery == :seaside}/>
        <rect class="gloom" x="-2000" y="-2600" width="5700" height="3100"/>
        <Ground/>
        <Umbrellas/>
        if game.is_editing { <Knobs/> }
      </g>
    </svg>
    if game.outcome is some(outcome) {
      <Strays family={outcome.family} tick={game.whole_tick} zoom={@zoom}/>
    }
  </div>
}

view Ground() {
  <Concrete path={knob_drag.shown_site.path}/>
  if game.outcome is some(outcome) {
    if game.is_wet {
      <Damage outcome={outcome} is_falling={game.phase == :raining}/>
    }
    if not game.is_playing {
      <Ruler path={outcome.site.path} dry={outcome.dry_stretches()}/>
    }
  }
  <Windsock wind={knob_drag.shown_site.wind}/>
  for i, prop in knob_drag.shown_site.props key i { <PropPicture prop={prop}/> }
  if game.phase == :aiming {
    <Sights site={game.site} aim={game.aim} has_tip={not game.has_aimed and game.outcome is none}/>
    <UmbrellaPicture generation={1} pose={game.aim.launch().pose_at(0)} openness={0.0}/>
  }
  <Thrower is_holding={game.phase == :aiming}/>
}

view Umbrellas() {
  live blocks = game.site.blocks()

  if game.outcome is some(outcome) {
    if game.is_wet { <Rain outcome={outcome}/> }
    <g class="latest"><FamilyPicture family={outcome.family} blocks={@blocks} tick={game.tick}/></g>
  }
}
