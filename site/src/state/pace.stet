// Turns the screen's frames, which come at any rate, into the simulation's fixed ticks.
import ../rules/units { ticks_per_second }

const tick_ms = 1000.0 / ticks_per_second

// A hidden tab gets no frames, and the boat shouldn't sail on while nobody can see her.
const longest_gap_ms = 250.0

pub const hurried_speed = 3

pub data Pace { last_frame: F64, spare_ms: F64 = 0.0 }

pub fn Pace.ticks_due(edit self, now: F64, is_hurried: Bool) -> Int {
  speed = if is_hurried { hurried_speed } else { 1 }
  @spare_ms += (now - @last_frame).clamp(0.0, longest_gap_ms) * F64(speed)
  @last_frame = now
  ticks = (@spare_ms / tick_ms).floor()
  @spare_ms -= ticks * tick_ms
  ticks.to_int_clamped()
}

test "a second has forty ticks at any frame rate" {
  frame_ms = each(8, 20, 250)
  var pace = Pace { last_frame: 0.0 }, ticks = 0
  for frame in 1..=1000 / frame_ms { ticks += pace.ticks_due(F64(frame * frame_ms), false) }
  expect ticks == 40
}

test "a long gap counts as a short one" {
  var pace = Pace { last_frame: 0.0 }
  expect pace.ticks_due(60_000.0, false) == 10
}
