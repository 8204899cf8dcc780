import ./lines { Line }
import ./vector { Vector }

pub type Source = engine | prop_walk | rudder | wind | current | drag | line(Line) | fender | impact

// One thing that acts on the boat. The same list of these moves her and is drawn in the debrief.
pub data Force {
  source: Source,
  at: Vector,
  push: Vector,
  // Any turning effect beyond that of `push` acting at `at`, as when water resists a spin.
  twist: F64 = 0.0,
}

// In newton meters. A positive one turns the bow to starboard.
pub fn Force.turning_about(self, center: Vector) -> F64 { (@at - center).cross(@push) + @twist }
