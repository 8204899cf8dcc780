// A day's name in a link, such as "day-port-SW15g-E8-20" or "day-starboard-calm-slack-open".
import ./boat { Side }
import ./compass { Point }
import ./day { Current, Day, Gap, Knots, Stream, Tenths, Wind }

pub fn write(day: Day) -> Text {
  wind = day.wind.map(it => "{it.from.label}{it.knots}{if it.is_gusting { "g" } else { "" }}")
  current = day.current.map(it => "{it.to.point.label}{it.tenths}")
  gap = day.gap.map(meters => "{meters}")
  "day-{day.side.name}-{wind else "calm"}-{current else "slack"}-{gap else "open"}"
}

pub fn parse(text: Str) -> Day? {
  // Each day has one spelling.
  claim if result is some(day) { write(day) == text }

  ["day", side, wind, current, gap] = text.split('-').list() else return none
  day = Day {
    side: try Side.from_name(side),
    wind: if wind == "calm" { none } else { try parse_wind(wind) },
    current: if current == "slack" { none } else { try parse_current(current) },
    gap: if gap == "open" { none } else { try Gap.of(try gap.to_int()) },
  }

  // A figure can be read from "05" or "+5" too.
  if write(day) == text { day } else { none }
}

fn parse_wind(text: Str) -> Wind? {
  steady = text.strip_suffix("g")
  (from, knots) = try parse_flow(steady else text)
  Wind { knots: try Knots.of(knots), from, is_gusting: steady is not none }
}

fn parse_current(text: Str) -> Current? {
  (point, tenths) = try parse_flow(text)
  Current { tenths: try Tenths.of(tenths), to: try Stream.all.first_where(it => it.point == point) }
}

// Reads a compass point and a figure, such as "SW15".
fn parse_flow(text: Str) -> (Point, Int)? {
  for point in Point.all {
    if text.strip_prefix(point.label)?.to_int() is some(figure) { return (point, figure) }
  }

  none
}
