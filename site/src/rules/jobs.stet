// The eight jobs, each with its site and its goals.
import ./goals { Goals }
import ./ground { Site }
import ./layout { Layout, Plan, barrow, lamp, post, sign }
import ./throw { Throw }

// The goals are the percentages of the path to keep dry for one, two and three stars. They come
// from a search of the throws, and jobs.tests checks that the foreman's throw earns all three.
pub table Job | title: Str         | goals: Goals | foreman_throw: Throw {
  garden      | "The Garden Path"  | (55, 75, 92) | throw(53, 77, 25)
  school      | "The School Run"   | (60, 80, 92) | throw(43, 76, 0)
  lamp        | "Mind the Lamp"    | (55, 72, 86) | throw(52, 85, 25)
  seaside     | "The Seafront"     | (55, 75, 90) | throw(60, 97, 0)
  barrows     | "Barrow Row"       | (60, 82, 94) | throw(32, 80, -25)
  detour      | "The Detour"       | (55, 74, 88) | throw(60, 83, -20)
  avenue      | "Lamplight Avenue" | (40, 55, 68) | throw(59, 90, 0)
  mile        | "The Long Pour"    | (60, 78, 89) | throw(23, 88, -10)
}

claim every job: Job { 0 < job.goals.0 < job.goals.1 < job.goals.2 <= 100 }

fn throw(angle: Int, strength: Int, spin: Int) -> Throw { Throw { angle, strength, spin } }

pub table Job.brief(self) -> Str {
  :garden  => "Cover the wet concrete before it rains. Each umbrella flings out two more."
  :school  => "Fifteen umbrellas now. Two over the same spot are no better than one."
  :lamp    => "One that hits the lamp won't open, and takes its whole branch with it."
  :seaside => "A stiff wind off the sea. The higher they open, the further back they blow."
  :barrows => "The rain is nearly sideways, so shelter falls well to the right of each canopy."
  :detour  => "Clear the sign, and use spin to turn the children away from the lamp."
  :avenue  => "Three lamps in a row. Open above them, or lose half the family."
  :mile    => "Five generations, thirty-one umbrellas, and the longest path of the year."
}

pub fn Job.site(self) -> Site {
  // A percentage needs a path with some length.
  claim result.path.from < result.path.to

  @layout().site()
}

pub fn Job.layout(self) -> Layout { Layout.of(@plan()) else panic("a job breaks the limits") }

fn Job.plan(self) -> Plan {
  match self {
    :garden => Plan {
      from: 620,
      to: 1270,
      pieces: [post(520, 130), barrow(1400)],
      wind: 0,
      slant: 20,
      generations: 3,
    }
    :school => Plan {
      from: 500,
      to: 1500,
      pieces: [barrow(760), post(1130, 170), barrow(1380)],
      wind: 20,
      slant: 30,
      generations: 4,
    }
    :lamp => Plan {
      from: 480,
      to: 1430,
      pieces: [lamp(700, 520), barrow(1050), post(1480, 150)],
      wind: -15,
      slant: -25,
      generations: 4,
    }
    :seaside => Plan {
      from: 450,
      to: 1400,
      pieces: [post(640, 240), post(900, 280), barrow(1080), post(1260, 240)],
      wind: -75,
      slant: -50,
      generations: 4,
    }
    :barrows => Plan {
      from: 560,
      to: 1560,
      pieces: [barrow(640), barrow(860), barrow(1080), barrow(1300), sign(1500, 330)],
      wind: 60,
      slant: 75,
      generations: 4,
    }
    :detour => Plan {
      from: 520,
      to: 1470,
      pieces: [sign(620, 400), barrow(880), lamp(1120, 640), post(1380, 200)],
      wind: 25,
      slant: 30,
      generations: 4,
    }
    :avenue => Plan {
      from: 500,
      to: 1500,
      pieces: [lamp(760, 600), barrow(900), lamp(1060, 600), lamp(1360, 600)],
      wind: -30,
      slant: -35,
      generations: 4,
    }
    :mile => Plan {
      from: 400,
      to: 1650,
      pieces: [barrow(560), post(780, 220), sign(1010, 360), barrow(1240), lamp(1500, 620)],
      wind: 35,
      slant: 45,
      generations: 5,
    }
  }
}

pub fn Job.number(self) -> Int { Int(self) + 1 }

pub fn Job.next(self) -> Job? { Job.all.get(Int(self) + 1) }
