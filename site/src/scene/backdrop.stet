// What's behind the site. It's far wider than the picture, for when the camera pulls back.
import random

data House { x: Int, width: Int, height: Int, has_tree: Bool }

const houses = build_street()

fn build_street() -> List<House> {
  var rng = random.new(11), street = List<House>(), x = -1900
  while x < 3600 {
    width = rng.between(170, 250)
    has_tree = rng.chance(0.55)
    street.push(House { x, width, height: rng.between(150, 270), has_tree })
    x += width + if has_tree { 150 } else { 24 }
  }

  street
}

pub view Backdrop(is_seaside: Bool) {
  <g class="backdrop">
    if is_seaside { <Sea/> } else { <Street/> }
    <rect class="verge" x="-2000" y="-34" width="5700" height="500"/>
    <rect class="earth" x="-2000" y="-20" width="5700" height="500"/>
  </g>
}

view Street() {
  <path class="far" d="M-2000 0V-260Q-1300-480-600-280T500-330T1300-300T2300-340T3700-260V0Z"/>
  for house in houses key house.x {
    half = house.width / 2
    <g transform="translate({house.x + half} {-house.height})">
      <path class="near" d="M{-half} {house.height}V0h-10L0-70L{half + 10} 0h-10V{house.height}Z"/>
      <rect class="near" x={half - 52} y="-72" width="22" height="60"/>
      <path class="windows" d="M-52 26h32v42h-32ZM20 26h32v42H20Z"/>
      if house.has_tree {
        <g class="tree" transform="translate({half + 75} {house.height})">
          <path d="M-7 0v-110h14V0Z"/>
          <circle cy="-165" r="56"/>
          <circle cx="-34" cy="-120" r="40"/>
          <circle cx="36" cy="-124" r="42"/>
        </g>
      }
    </g>
  }
  <path class="hedge" d="M-2000 0v-58{"q22-24 48-4q26-22 52 4".repeat(57)}V0Z"/>
}

view Sea() {
  <path class="far" d="M1150-200Q1380-300 1560-290T3700-330V-200Z"/>
  <path class="lighthouse" d="M1540-285l9-120h-8l25-44l25 44h-8l9 120Z"/>
  <path class="bands" d="M1543-325l2-26h42l2 26ZM1541-405l25-44l25 44Z"/>
  <rect class="sea" x="-2000" y="-205" width="5700" height="205"/>
  for row in 0..4 {
    <path
      class="waves"
      d="M{-2000 + row * 67} {-178 + row * 38}{"q14-12 28 0t28 0m170 0".repeat(25)}"
    />
  }
}
