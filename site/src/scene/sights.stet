// A preview of the first umbrella's flight. What its children do is left for the player to find
// out.
import ../format { point }
import ../rules/geometry { Vector }
import ../rules/ground { Site }
import ../rules/launch { Launch }
import ../rules/shape
import ../rules/throw { Throw }
import ../rules/umbrella { Side, fling }
import ./umbrellas { UmbrellaPicture, arc }

pub view Sights(site: Site, aim: Throw, has_tip: Bool) {
  first = aim.launch()
  climb = first.climb(shape.width_of(1), site.blocks())
  end = first.pose_at(climb.ticks)

  <g class="sights">
    <path class="arc" d={arc(first, climb.ticks)}/>
    if climb.opens {
      <g class="ghost"><UmbrellaPicture generation={1} pose={end} openness={1.0}/></g>
      for side in Side.all { <RibArrow child={fling(first, 1, end, side)}/> }
      <circle class="knob" transform="translate({point(end.hub)})" r="13"/>
    } else {
      <g class="ghost"><UmbrellaPicture generation={1} pose={end} openness={0.0}/></g>
      <path class="blocked" transform="translate({point(end.hub)})" d="M-18-18l36 36m0-36l-36 36"/>
    }
    if has_tip {
      <text class="tip" transform="translate({point(end.hub + Vector { x: 130.0, y: -10.0 })})">
        "Drag to choose where it opens"
      </text>
    }
  </g>
}

// It's red if the child would be flung downward, since that one would never open.
view RibArrow(child: Launch) {
  <path
    class="rib"
    class.diving={not child.is_upward()}
    transform="translate({point(child.from)}) rotate({child.tilt.round_to(1)})"
    d="M0-76V-142m-13 15l13-16l13 16"
  />
}
