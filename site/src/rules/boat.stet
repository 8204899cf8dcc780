// The escort boat as a rigid body: where she is, and how forces move her.
import ./force { Force }
import ./units { tick_seconds }
import ./vector { Vector }

// These include the water that the hull carries along with it.
const mass = 8000.0
const inertia = 52_000.0

pub table Side | sign: F64 {
  port         | -1.0
  starboard    | 1.0
}

pub fn Side.other(self) -> Side {
  if self == :port { :starboard } else { :port }
}

// With this side against the quay, which is to the north, she points east for 1 and west for -1.
pub fn Side.facing(self) -> F64 { -@sign }

// Whether a wind or a current that goes this far toward the east comes from astern, as she lies
// with this side against the quay.
pub fn Side.has_astern(self, eastward: F64) -> Bool { eastward * @facing() > 0.0 }
pub fn Side.has_ahead(self, eastward: F64) -> Bool { @has_astern(-eastward) }

pub data Boat {
  position: Vector = Vector {},
  // Where the bow points, as a vector of length 1.
  heading: Vector = Vector { x: 1.0 },
  velocity: Vector = Vector {},
  // In radians a second, to starboard.
  spin: F64 = 0.0,
}

// Where a spot aboard is on the chart.
pub fn Boat.on_chart(self, spot: Vector) -> Vector { @position + spot.turned(@heading) }

// Where a point on the chart is, as seen from aboard.
pub fn Boat.aboard(self, point: Vector) -> Vector { (point - @position).turned_back(@heading) }

pub fn Boat.velocity_at(self, point: Vector) -> Vector {
  @velocity + (point - @position).quarter_turn() * @spin
}

pub fn Boat.speed(self) -> F64 { @velocity.length() }

// Her speed over the ground along her own length, which is negative when she's moving backward.
pub fn Boat.speed_ahead(self) -> F64 { @velocity.dot(@heading) }

// Where she is one tick later. The speeds change before the position does, which keeps stiff
// springs such as ropes and fenders from gaining energy.
pub fn Boat.moved_by(self, forces: [Force]) -> Boat {
  var push = Vector {}, turning = 0.0
  for force in forces {
    push += force.push
    turning += force.turning_about(@position)
  }

  velocity = @velocity + push * (tick_seconds / mass)
  spin = @spin + turning * (tick_seconds / inertia)
  heading = (@heading + @heading.quarter_turn() * (spin * tick_seconds)).unit()
  Boat { position: @position + velocity * tick_seconds, heading, velocity, spin }
}
