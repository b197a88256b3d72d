// The picture of the site, in centimeters, with the ground at y = 0.
import ../game
import ./backdrop { Backdrop }
import ./props { Concrete, PropPicture, Windsock }

const left = -60.0
const top = -790.0
const width = 1800.0
const height = 910.0

pub view Stage() {
  <div class="stage sky-{game.job.name}">
    <svg viewBox="{left} {top} {width} {height}" role="img" aria-label="The building site">
      <g class="world">
        <Backdrop is_seaside={game.job == :seaside}/>
        <Concrete path={game.site.path}/>
        <Windsock wind={game.site.wind}/>
        for i, prop in game.site.props key i { <PropPicture prop={prop}/> }
      </g>
    </svg>
  </div>
}
