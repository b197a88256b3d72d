// How many open umbrellas have come to rest beyond each side of the picture.
import icons { Icon }
import ../rules/family { Family }
import ../rules/umbrella { Side }
import ./camera

pub view Strays(family: Family, tick: Int, zoom: F64) {
  (left, right) = camera.sides(zoom)
  landed = family.members.filter_map(member => {
    if member.climb.opens and member.rest_tick() <= tick {
      some(member.rest_pose().hub.x)
    } else {
      none
    }
  })

  <Count side={:left} count={landed.count(x => x < left)}/>
  <Count side={:right} count={landed.count(x => x > right)}/>
}

view Count(side: Side, count: Int) {
  if count == 0 { return }

  <div
    class="strays {side.name}"
    role="img"
    aria-label="{count.with_noun("open umbrella", "open umbrellas")} beyond the {side.name} edge"
  >
    <Icon name={icons.umbrella}/>
    "{count}"
    <Icon name={if side == :left { icons.arrow_left } else { icons.arrow_right }}/>
  </div>
}
