// The brief's first rule: a line pulls only when it's taut, and never pushes.
import ./vector { Vector }

// Newtons for each meter of stretch.
pub const stiffness = 14_000.0

// A rope gives back less than it took. This is the share of tension that's added for each meter a
// second of stretching, or lost as it recovers.
const damping = 2.5

// A rope between a cleat and a bollard, at one instant.
pub data Rope {
  // From the cleat to the bollard.
  span: Vector,
  length: F64,
  // How fast the cleat is leaving the bollard.
  opening: F64 = 0.0,
  // The tension at which it slips, if somebody is holding it.
  grip: F64? = none,
}

pub fn Rope.is_taut(self) -> Bool { @span.length() > @length }

pub fn Rope.slack(self) -> F64 { max(@length - @span.length(), 0.0) }

// The force on the cleat. It's the span times a number that isn't negative, so it can only point
// at the bollard.
pub fn Rope.pull(self) -> Vector {
  claim if not @is_taut() { result == Vector {} }
  claim not opposes(result.x, @span.x) and not opposes(result.y, @span.y)
  claim is_pull_along(@span, @tension(), result)

  share = @tension() / @span.length()
  if share > 0.0 { @span * share } else { Vector {} }
}

pub spec fn opposes(a: F64, b: F64) -> Bool { (a < 0.0 and b > 0.0) or (a > 0.0 and b < 0.0) }

// Whether this force is the tension, straight along the span, to a thousandth of a newton. The
// limits are for rounding, and a rope in the harbor only passes them if its ends all but meet.
pub spec fn is_pull_along(span: Vector, tension: F64, force: Vector) -> Bool {
  if span.x.abs() <= 200.0 and span.y.abs() <= 200.0 and span.length() >= 0.01 and tension <= 1e7 {
    (force.x - tension * (span.x / span.length())).abs() <= 0.001
      and (force.y - tension * (span.y / span.length())).abs() <= 0.001
  }
}

pub fn Rope.tension(self) -> F64 {
  claim result >= 0.0
  claim if @span.length() <= @length { result == 0.0 }

  // A rope that never pulled at all would meet the claims above.
  claim if @grip is none and 0.1 <= @span.length() - @length <= 10.0 and 0.0 <= @opening <= 10.0 {
    result >= 1000.0
  }

  // The least stretch counts, even in hand, unless the ends are closing quickly.
  claim if 0.001 <= @span.length() - @length <= 200.0
      and -0.3 <= @opening <= 10.0
      and (@grip else 3.0) >= 3.0 {
    result >= 3.0
  }

  claim if @grip is some(grip) and grip >= 0.0 { result <= grip }

  if not @is_taut() { return 0.0 }
  elastic = (@span.length() - @length) * stiffness * (1.0 + damping * @opening)
  held = if @grip is some(grip) { min(elastic, grip) } else { elastic }

  // The damping would push if the ends were closing quickly.
  if held > 0.0 { held } else { 0.0 }
}
