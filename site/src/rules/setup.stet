// The harbor as an attempt finds it, in a lesson or on a day that somebody has set.
import ./berth { Berth }
import ./boat { Boat, Side }
import ./compass { toward }
import ./harbor { Neighbor }
import ./touch { Obstacle }
import ./units { knot }
import ./vector { Vector }
import ./weather { Weather }

pub data Setup {
  berth: Berth,
  start: Boat,
  weather: Weather = Weather {},
  neighbors: List<Neighbor>,
}

pub fn Setup.obstacles(self) -> List<Obstacle> {
  [harbor.quay] + @neighbors.map(neighbor => neighbor.obstacle())
}

const port_start = under_way(Vector(-27.0, 12.0), course: 71.0, knots: 1.2)
const starboard_start = under_way(Vector(27.0, 12.0), course: 280.0, knots: 1.2)

// Where she starts in the first two lessons, and on any day.
pub fn usual_start(side: Side) -> Boat {
  if side == :port { port_start } else { starboard_start }
}

pub fn under_way(position: Vector, course: F64, knots: F64) -> Boat {
  Boat { position, heading: toward(course), velocity: toward(course) * knots * knot }
}
