import ./hull { Part }
import ./lines { Line }
import ./vector { Vector }

pub type Source =
  | engine
  | prop_walk
  | rudder
  | wind
  | current
  | drag
  | line(Line)
  | fender(Part)
  | impact(Part)

// One thing that acts on the boat. The same list of these moves her and is drawn in the debrief.
pub data Force {
  source: Source,
  at: Vector,
  push: Vector,
  // Any turning effect beyond that of `push` acting at `at`, as when water resists a spin.
  twist: F64 = 0.0,
}

// In newton meters. A positive one turns the bow to starboard.
pub fn Force.turning_about(self, center: Vector) -> F64 { (@at - center).cross(@push) + @twist }

// One force that moves her just as these two do together. It acts where the stronger one does.
pub fn Force.joined(self, other: Force) -> Force {
  at = if @push.length() >= other.push.length() { @at } else { other.at }
  Force {
    ..self,
    at,
    push: @push + other.push,
    twist: @turning_about(at) + other.turning_about(at),
  }
}

test "a joined force turns her as its parts did" {
  near = Force { source: :impact(:bow), at: Vector(2.0, 0.0), push: Vector(0.0, 10.0) }
  far = Force { source: :impact(:bow), at: Vector(3.0, 0.0), push: Vector(0.0, 30.0) }
  expect near.joined(far).push == Vector(0.0, 40.0)
  expect near.joined(far).turning_about(Vector {}) == 110.0
}
