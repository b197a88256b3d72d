// The picture of the site, which hands its pointers to drags.stet.
import ../game
import ../rules/jobs { Job }
import ./aim_drag
import ./backdrop { Backdrop }
import ./camera
import ./clouds { Clouds }
import ./drags
import ./knob_drag
import ./knobs { Knobs }
import ./props { Concrete, PropPicture, Thrower, Windsock }
import ./rainfall { Damage, Rain, Ruler }
import ./sights { Sights }
import ./strays { Strays }
import ./umbrellas { FamilyPicture, UmbrellaPicture }

live zoom = aim_drag.held_zoom else camera.zoom_for(height_to_show())

fn height_to_show() -> F64 {
  if game.is_editing { return 0.0 }
  if game.phase != :aiming {
    return game.outcome?.family.height_from(game.whole_tick) else 0.0
  }

  first = game.aim.launch()
  first.pose_at(first.top_tick() else 0).hub.y
}

pub view Stage() {
  // A maker's site has the first job's sky and street.
  scenery = if game.selected is :job(job) { job } else { Job.garden }

  <div class="stage sky-{scenery.name} {game.phase.name}" class.dragged={aim_drag.is_held}>
    <svg
      viewBox="{camera.left} {camera.top} {camera.width} {camera.height}"
      role="img"
      aria-label="The building site"
      data-stands-for="zoom {@zoom}"
      on.pointerdown={drags.press(event, @zoom)}
      on.pointermove={drags.follow(event)}
      on.pointerup={drags.let_go(event)}
      on.pointercancel={drags.lose(event)}
    >
      <Clouds
        key={game.selected}
        slant={knob_drag.shown_site.slant}
        is_overhead={game.phase is not :aiming | :editing}
      />
      <g class="world" style.scale={@zoom} style.transform-origin="{camera.middle}px 0">
        <Backdrop is_seaside={scenery == :seaside}/>
        <rect class="gloom" x="-2000" y="-2600" width="5700" height="3100"/>
        <Ground/>
        <Umbrellas/>
        if game.is_editing { <Knobs/> }
      </g>
    </svg>
    if game.outcome is some(outcome) {
      <Strays family={outcome.family} tick={game.whole_tick} zoom={@zoom}/>
    }
  </div>
}

view Ground() {
  <Concrete path={knob_drag.shown_site.path}/>
  if game.outcome is some(outcome) {
    if game.is_wet {
      <Damage outcome={outcome} is_falling={game.phase == :raining}/>
    }
    if not game.is_playing {
      <Ruler path={outcome.site.path} dry={outcome.dry_stretches()}/>
    }
  }
  <Windsock wind={knob_drag.shown_site.wind}/>
  for i, prop in knob_drag.shown_site.props key i { <PropPicture prop={prop}/> }
  if game.phase == :aiming {
    <Sights site={game.site} aim={game.aim} has_tip={not game.has_aimed and game.outcome is none}/>
    <UmbrellaPicture generation={1} pose={game.aim.launch().pose_at(0)} openness={0.0}/>
  }
  <Thrower is_holding={game.phase == :aiming}/>
}

view Umbrellas() {
  live blocks = game.site.blocks()

  if game.outcome is some(outcome) {
    if game.is_wet { <Rain outcome={outcome}/> }
    <g class="latest"><FamilyPicture family={outcome.family} blocks={@blocks} tick={game.tick}/></g>
  }
}
