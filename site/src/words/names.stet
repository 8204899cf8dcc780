// How figures and settings are written on the page.
import ../rules/compass
import ../rules/contacts { Contact }
import ../rules/helm { Notch }
import ../rules/hull
import ../rules/lines { Lead }
import ../rules/units { kilogram, knot, ticks_per_second }
import ../rules/vector { Vector }
import ../rules/world { LineMishap }

pub table throttle(notch: Notch) -> Str {
  3  => "Full ahead"
  2  => "Half ahead"
  1  => "Slow ahead"
  0  => "Neutral"
  -1 => "Slow astern"
  -2 => "Half astern"
  -3 => "Full astern"
}

pub fn wheel(notch: Notch) -> Text {
  if notch == 0 { return "Midships" }
  "{notch.abs() * helm.degrees_per_notch}° to {if notch < 0 { "port" } else { "starboard" }}"
}

pub fn knots(speed: F64) -> Text { "{(speed / knot).to_fixed(1)} kn" }

// A figure that's over its limit mustn't be rounded to look as if it's within it.
pub fn over(figure: F64, limit: F64) -> Text {
  rounded = figure.to_fixed(1)
  if rounded == limit.to_fixed(1) { "just over {rounded}" } else { rounded }
}

// People have a better feel for a weight than for newtons.
pub fn kilograms(newtons: F64) -> Int { (newtons / kilogram).round().to_int_clamped() }

pub fn line_state(state: lines.State, lead: Lead, needs_shortening: Bool = false) -> Text {
  if state.rope(lead) is some(rope) {
    held = if state is :fast(_) { "Fast" } else { "In hand" }
    if rope.is_taut() { return "{held}, pulling {kilograms(rope.tension())} kg" }

    // This is rounded up, so that it never reads as within the limit.
    if needs_shortening {
      return "{held}, too slack ({((rope.slack() * 10.0).ceil() / 10.0).to_fixed(1)} m)"
    }

    return "{held}, {rope.slack().to_fixed(1)} m slack"
  }

  match state {
    :flying(_) => "In the air"
    :coiling(_) => "Being coiled"
    _ if lead.is_in_range() => "Within a throw"
    else => "{(lead.distance() - lines.throwing_range).ceil()} m out of range"
  }
}

pub table part(which: hull.Part) -> Str {
  :bow      => "Bow"
  :midships => "Midships"
  :stern    => "Stern"
}

pub fn contact(touched: Contact) -> Text {
  verb = match touched.severity() {
    :kiss => "Kissed"
    :bump => "Bumped"
    :scrape => "Scraped"
    :crash => "Crashed into"
  }

  "{verb} {touched.obstacle}"
}

pub fn mishap(trouble: LineMishap) -> Text {
  match trouble.mishap {
    :fell_short => "{trouble.line.label} fell short"
    :parted => "{trouble.line.label} parted"
  }
}

pub fn clock(tick: Int) -> Text {
  seconds = tick / ticks_per_second
  "{seconds / 60}:{(seconds % 60).zero_pad(2)}"
}

// A wind is named for where it comes from, and a current for where it goes.
pub fn wind(flow: Vector) -> Text {
  if flow == Vector {} { return "Calm" }
  "{(flow.length() / knot).to_fixed(0)} kn from {compass.nearest_point(-flow).label}"
}

pub fn current(flow: Vector) -> Text {
  if flow == Vector {} { return "Slack" }
  "{knots(flow.length())} to {compass.nearest_point(flow).label}"
}
