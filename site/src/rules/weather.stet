// What the air and the water do to the hull.
import ./boat { Boat }
import ./force { Force }
import ./units
import ./vector { Vector }

// Newtons for each (m/s)² of wind, from ahead and from abeam.
const windage = Vector(4.5, 9.5)

// The high bow and the wheelhouse catch the wind forward of the keel, so the bow blows off first.
const windage_spot = Vector(0.45, 0.0)

// The water's grip is measured at these distances forward of amidships.
const stations = [-3.75, -1.25, 1.25, 3.75]

// Gusts are a slow swell and a quick one. Each half of this number says how far through its cycle
// one of them starts, in 65,536ths. Links that people have shared rely on that.
pub type Gusts = u32

// Those of the lessons, of a briefing, and of a link that names no others. They begin at the wind's
// average speed.
pub const usual_gusts: Gusts = 0

// That of the last lesson, and of a gusting day.
pub const full_gustiness = 0.25

// Each vector points the way that the air or the water is going.
pub data Weather {
  wind: Vector = Vector {},
  // The share by which the wind rises and falls.
  gustiness: F64 = 0.0,
  gusts: Gusts = usual_gusts,
  current: Vector = Vector {},
}

// Once the gusts are picked, they follow from the clock alone, so that a replay meets the same
// ones.
pub fn Weather.wind_at(self, tick: Int) -> Vector {
  claim if @gusts == usual_gusts and tick >= 0 { identical(result, @usual_wind_at(tick)) }

  time = units.seconds(tick)
  slow = advanced(time * 0.31, u16(@gusts >> 16)).sin()
  quick = advanced(time * 0.83, u16.wrap(@gusts)).sin()
  prove if tick > 0 { time * 0.31 > 0.0 and time * 0.83 > 0.0 }
  prove if tick == 0 { identical(time * 0.31, 0.0) and identical(time * 0.83, 0.0) }
  @wind * strength(@gustiness, slow, quick)
}

// The wind that the lessons were tuned in, and that older links were sailed in.
spec fn Weather.usual_wind_at(self, tick: Int) -> Vector {
  time = units.seconds(tick)
  @wind * (1.0 + @gustiness * (0.65 * (time * 0.31).sin() + 0.35 * (time * 0.83).sin()))
}

// The wind as a share of its average, given the height of each swell.
fn strength(gustiness: F64, slow: F64, quick: F64) -> F64 {
  // The prover can't follow a sine, so a swell's range has to be taken as given.
  claim if -1.0 <= slow <= 1.0 and -1.0 <= quick <= 1.0 and 0.0 <= gustiness <= 0.25 {
    0.75 <= result <= 1.25
  }

  1.0 + gustiness * (0.65 * slow + 0.35 * quick)
}

fn advanced(radians: F64, head_start: u16) -> F64 {
  claim if head_start == 0 and (radians > 0.0 or identical(radians, 0.0)) {
    identical(result, radians)
  }

  radians + (F64(head_start) * 360.0 / 65536.0).to_radians()
}

// The hull only feels its motion through the water. That's shown as two forces: the drag that
// she'd have in still water, and the difference that the current makes.
pub fn Weather.forces(self, boat: Boat, tick: Int) -> List<Force> {
  still = water_force(boat, Vector {})
  moving = water_force(boat, @current)
  current = Force {
    source: :current,
    at: boat.position,
    push: moving.push - still.push,
    twist: moving.twist - still.twist,
  }

  [wind_force(boat, @wind_at(tick)), current, still]
}

fn wind_force(boat: Boat, wind: Vector) -> Force {
  felt = (wind - boat.velocity).turned_back(boat.heading)
  push = Vector(felt.x * windage.x, felt.y * windage.y) * felt.length()
  Force { source: :wind, at: boat.on_chart(windage_spot), push: push.turned(boat.heading) }
}

fn water_force(boat: Boat, current: Vector) -> Force {
  way = (boat.velocity - current).turned_back(boat.heading)
  var push = Vector(forward_drag(way.x), 0.0), twist = 0.0
  for station in stations {
    sideways = sideways_drag(way.y + boat.spin * station, way.x)
    push.y += sideways
    twist += sideways * station
  }

  Force { source: :drag, at: boat.position, push: push.turned(boat.heading), twist }
}

fn forward_drag(headway: F64) -> F64 { -headway * (220.0 + 330.0 * headway.abs()) }

// The keel grips better the faster she goes, which is why a slow boat is at the wind's mercy.
fn sideways_drag(slip: F64, headway: F64) -> F64 {
  -slip * (200.0 + 1000.0 * slip.abs() + 380.0 * headway.abs())
}
