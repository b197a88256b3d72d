// The eight jobs, each with its site and its goals.
import ./goals { Goals }
import ./ground { Site }
import ./layout { Layout, Piece, Plan, barrow, lamp, post, sign }
import ./throw { Throw }

// The goals are the percentages of the path to keep dry for one, two and three stars. They come
// from a search of the throws, and jobs.tests checks that the foreman's throw earns all three.
pub table Job | title: Str         | goals: Goals | foreman_throw: Throw {
  garden      | "The Garden Path"  | (55, 75, 92) | throw(53, 77, 25)
  school      | "The School Run"   | (60, 80, 92) | throw(43, 76, 0)
  lamp        | "Mind the Lamp"    | (55, 72, 86) | throw(52, 85, 25)
  seaside     | "The Seafront"     | (55, 75, 90) | throw(60, 97, 0)
  barrows     | "Barrow Row"       | (60, 82, 94) | throw(32, 80, -25)
  detour      | "The Detour"       | (55, 74, 88) | throw(60, 83, -20)
  avenue      | "Lamplight Avenue" | (40, 55, 68) | throw(59, 90, 0)
  mile        | "The Long Pour"    | (60, 78, 89) | throw(23, 88, -10)
}

claim every job: Job { 0 < job.goals.0 < job.goals.1 < job.goals.2 <= 100 }

fn throw(angle: Int, strength: Int, spin: Int) -> Throw { Throw { angle, strength, spin } }

pub table Job.brief(self) -> Str {
  :garden  => "Cover the wet concrete before it rains. Each umbrella flings out two more."
  :school  => "Fifteen umbrellas now. Two over the same spot are no better than one."
  :lamp    => "One that hits the lamp won't open, and takes its whole branch with it."
  :seaside => "A stiff wind off the sea. The higher they open, the further back they blow."
  :barrows => "The rain is nearly sideways, so shelter falls well to the right of each canopy."
  :detour  => "Clear the sign, and use spin to turn the children away from the lamp."
  :avenue  => "Three lamps in a row. Open above them, or lose half the family."
  :mile    => "Five generations, thirty-one umbrellas, and the longest path of the year."
}

pub fn Job.site(self) -> Site {
  // A percentage needs a path with some length.
  claim result.path.from < result.path.to

  @layout().site()
}

pub fn Job.layout(self) -> Layout {
  (from, to, wind, slant, generations) = match self {
    :garden => (620, 1270, 0, 20, 3)
    :school => (500, 1500, 20, 30, 4)
    :lamp => (480, 1430, -15, -25, 4)
    :seaside => (450, 1400, -75, -50, 4)
    :barrows => (560, 1560, 60, 75, 4)
    :detour => (520, 1470, 25, 30, 4)
    :avenue => (500, 1500, -30, -35, 4)
    :mile => (400, 1650, 35, 45, 5)
  }

  Layout.of(Plan { from, to, pieces: @clutter(), wind, slant, generations })
    else panic("a job breaks the limits")
}

fn Job.clutter(self) -> List<Piece> {
  match self {
    :garden => [post(520, 130), barrow(1400)]
    :school => [barrow(760), post(1130, 170), barrow(1380)]
    :lamp => [lamp(700, 520), barrow(1050), post(1480, 150)]
    :seaside => [post(640, 240), post(900, 280), barrow(1080), post(1260, 240)]
    :barrows => [barrow(640), barrow(860), barrow(1080), barrow(1300), sign(1500, 330)]
    :detour => [sign(620, 400), barrow(880), lamp(1120, 640), post(1380, 200)]
    :avenue => [lamp(760, 600), barrow(900), lamp(1060, 600), lamp(1360, 600)]
    :mile => [
      barrow(560), post(780, 220), sign(1010, 360), barrow(1240),
      lamp(1500, 620),
    ]
  }
}

pub fn Job.number(self) -> Int { Int(self) + 1 }

pub fn Job.next(self) -> Job? { Job.all.get(Int(self) + 1) }
