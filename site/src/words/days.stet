// What's said about a day that somebody has set.
import ../rules/boat { Side }
import ../rules/day { Day }
import ../rules/day_setup { weather_of }
import ./names

pub const title = "Your day"
pub const fresh_gusts = "The gusts are different in every attempt."

pub table side(which: Side) -> Str {
  :port      => "Port"
  :starboard => "Starboard"
}

pub fn wind(day: Day) -> Text {
  names.wind(weather_of(day).wind) + if day.is_gusting() { ", gusting" } else { "" }
}

pub fn current(day: Day) -> Text { names.current(weather_of(day).current) }

pub fn gap(day: Day) -> Text {
  if day.gap is some(meters) { "{meters} m gap" } else { "Open quay" }
}

pub fn outlook(day: Day) -> Text? {
  if day.is_blown_off() { return "She'll be blown off the quay." }
  if day.is_blown_on() { "She'll be blown on to the quay." } else { none }
}

pub fn warning(day: Day) -> Text? {
  if not day.has_current_astern() { return none }
  other = side(day.side.other())
  "The current is from astern, so she'll be hard to stop. {other} side to is easier."
}
