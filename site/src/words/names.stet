// How figures and settings are written on the page.
import ../rules/helm { Notch }
import ../rules/units { knot, ticks_per_second }
import ../rules/vector { Vector }

const compass_points = ["E", "SE", "S", "SW", "W", "NW", "N", "NE"]

pub table throttle(notch: Notch) -> Str {
  3  => "Full ahead"
  2  => "Half ahead"
  1  => "Slow ahead"
  0  => "Neutral"
  -1 => "Slow astern"
  -2 => "Half astern"
  -3 => "Full astern"
}

pub fn wheel(notch: Notch) -> Text {
  if notch == 0 { return "Midships" }
  "{notch.abs() * helm.degrees_per_notch}° to {if notch < 0 { "port" } else { "starboard" }}"
}

pub fn knots(speed: F64) -> Text { "{(speed / knot).to_fixed(1)} kn" }

pub fn clock(tick: Int) -> Text {
  seconds = tick / ticks_per_second
  "{seconds / 60}:{(seconds % 60).zero_pad(2)}"
}

// A wind is named for where it comes from, and a current for where it goes.
pub fn wind(flow: Vector) -> Text {
  if flow == Vector {} { return "Calm" }
  "{(flow.length() / knot).to_fixed(0)} kn from {compass(-flow)}"
}

pub fn current(flow: Vector) -> Text {
  if flow == Vector {} { "Slack" } else { "{knots(flow.length())} to {compass(flow)}" }
}

fn compass(direction: Vector) -> Str {
  compass_points[(direction.degrees() / 45.0).round().to_int_clamped().floor_mod(8)]
}

expect clock(2599) == "1:04"
expect wheel(-2) == "20° to port"
expect wind(Vector(4.0, 4.0)) == "11 kn from NW"
expect current(Vector(-0.5, 0.0)) == "1.0 kn to W"
