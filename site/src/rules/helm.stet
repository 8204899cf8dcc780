// The throttle and the wheel, and the forces that the propeller and the rudder make.
import ./boat { Boat }
import ./force { Force }
import ./units { tick_seconds }
import ./vector { Vector }

// A position of the throttle or the wheel. Positive is ahead, or to starboard.
pub type Notch = Int where -3 <= it <= 3

pub const degrees_per_notch = 10
pub const rudder_spot = Vector(-4.8, 0.0)
const propeller_spot = Vector(-4.0, 0.0)

const newtons_per_second = 2200.0
const degrees_per_second = 30.0

// The propeller is right-handed, so going astern it pushes the stern to port by this share of its
// thrust.
const walk_share = 0.35

// How much the rudder makes of the propeller's wash, and of the boat's way through the water.
const wash_lift = 1.15
const flow_lift = 650.0

table full_thrust(throttle: Notch) -> F64 {
  -3 => -2600.0
  -2 => -1300.0
  -1 => -600.0
  0  => 0.0
  1  => 750.0
  2  => 1600.0
  3  => 3400.0
}

// The notches are what was asked for. The thrust and the rudder take a moment to follow them.
pub data Helm {
  throttle: Notch = 0,
  wheel: Notch = 0,
  thrust: F64 = 0.0,
  rudder_degrees: F64 = 0.0,
}

pub fn Helm.after_tick(self) -> Helm {
  wanted_degrees = F64(@wheel * degrees_per_notch)
  Helm {
    ..self,
    thrust: eased(@thrust, full_thrust(@throttle), newtons_per_second),
    rudder_degrees: eased(@rudder_degrees, wanted_degrees, degrees_per_second),
  }
}

fn eased(from: F64, to: F64, rate: F64) -> F64 {
  to.clamp(from - rate * tick_seconds, from + rate * tick_seconds)
}

pub fn Helm.forces(self, boat: Boat, current: Vector) -> List<Force> {
  propeller = boat.on_chart(propeller_spot)
  starboard = boat.heading.quarter_turn()
  lift = @rudder_lift((boat.velocity - current).dot(boat.heading))
  [
    Force { source: :engine, at: propeller, push: boat.heading * @thrust },
    Force { source: :prop_walk, at: propeller, push: starboard * (min(@thrust, 0.0) * walk_share) },
    Force { source: :rudder, at: boat.on_chart(rudder_spot), push: starboard * -lift },
  ]
}

// A rudder only works in moving water. Going astern, the propeller's wash runs away from it.
fn Helm.rudder_lift(self, headway: F64) -> F64 {
  flow = wash_lift * max(@thrust, 0.0) + flow_lift * headway * headway.abs()
  flow * @rudder_degrees.to_radians().sin()
}
