// The picture of the site, in centimeters, with the ground at y = 0.
import ../game
import ./backdrop { Backdrop }
import ./props { Concrete, PropPicture, Thrower, Windsock }
import ./umbrellas { FamilyPicture, UmbrellaPicture }

const left = -60.0
const top = -790.0
const width = 1800.0
const height = 910.0

// The camera pulls back to keep the highest umbrella in the picture.
live zoom = zoom_to_fit()

fn zoom_to_fit() -> F64 {
  if game.phase != :flying { return 1.0 }
  highest = game.outcome?.family.height_at(game.whole_tick) else 0.0
  min(1.0, -top / (highest + 130.0))
}

pub view Stage() {
  <div class="stage sky-{game.job.name}">
    <svg viewBox="{left} {top} {width} {height}" role="img" aria-label="The building site">
      <g class="world" style.scale={@zoom}>
        <Backdrop is_seaside={game.job == :seaside}/>
        <Concrete path={game.site.path}/>
        <Windsock wind={game.site.wind}/>
        for i, prop in game.site.props key i { <PropPicture prop={prop}/> }
        <Thrower is_holding={game.phase == :aiming}/>
        if game.phase == :aiming {
          <UmbrellaPicture generation={1} pose={game.aim.launch().pose_at(0)} openness={0.0}/>
        } else if game.outcome is some(outcome) {
          <FamilyPicture family={outcome.family} tick={game.tick}/>
        }
      </g>
    </svg>
  </div>
}
