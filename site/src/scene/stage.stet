// The picture of the site, in centimeters, with the ground at y = 0.
import ../game
import ./backdrop { Backdrop }
import ./clouds { Clouds }
import ./props { Concrete, PropPicture, Thrower, Windsock }
import ./rainfall { Damage, Rain, Ruler }
import ./umbrellas { FamilyPicture, UmbrellaPicture }

const left = -60.0
const top = -790.0
const width = 1800.0
const height = 910.0

// The camera pulls back to keep the highest umbrella in the picture.
live zoom = zoom_to_fit()

fn zoom_to_fit() -> F64 {
  if game.phase != :flying { return 1.0 }
  highest = game.outcome?.family.height_at(game.whole_tick) else 0.0
  min(1.0, -top / (highest + 130.0))
}

pub view Stage() {
  <div class="stage sky-{game.job.name} {game.phase.name}">
    <svg viewBox="{left} {top} {width} {height}" role="img" aria-label="The building site">
      <Clouds key={game.job} slant={game.site.slant} is_overhead={game.phase != :aiming}/>
      <g class="world" style.scale={@zoom}>
        <Backdrop is_seaside={game.job == :seaside}/>
        <rect class="gloom" x="-2000" y="-2600" width="5700" height="3100"/>
        <Ground/>
        <Umbrellas/>
      </g>
    </svg>
  </div>
}

view Ground() {
  <Concrete path={game.site.path}/>
  if game.outcome is some(outcome) {
    if game.is_wet {
      <Damage outcome={outcome} is_falling={game.phase == :raining}/>
    }
    if not game.is_playing {
      <Ruler path={outcome.site.path} dry={outcome.dry_stretches()}/>
    }
  }
  <Windsock wind={game.site.wind}/>
  for i, prop in game.site.props key i { <PropPicture prop={prop}/> }
  <Thrower is_holding={game.phase == :aiming}/>
}

view Umbrellas() {
  if game.outcome is some(outcome) {
    if game.is_wet { <Rain outcome={outcome}/> }
    <g class="latest"><FamilyPicture family={outcome.family} tick={game.tick}/></g>
  }
  if game.phase == :aiming {
    <UmbrellaPicture generation={1} pose={game.aim.launch().pose_at(0)} openness={0.0}/>
  }
}
