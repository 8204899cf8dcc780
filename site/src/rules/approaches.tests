// A track that runs straight out from the berth, at these distances.
fn track_at(distances: [F64]) -> List<Fix> {
  List.filled_by(distances.size, tick => Fix {
    tick,
    boat: Boat { position: berth.center + Vector(distances[tick], 0.0) },
  })
}

fn missed_at(distances: [F64]) -> List<Int> {
  misses(track_at(distances), Weather {}).map(miss => miss.tick)
}

expect missed_at([]) == []

test "a wobble on the way in isn't a miss, and nor is passing far off" {
  expect missed_at([20, 7, 3, 6.9, 0]) == []
  expect missed_at([20, 8.1, 20]) == []
}

test "each miss is frozen where she was closest" {
  expect missed_at([20, 8, 2, 3, 6, 15, 7, 5, 9, 0]) == [2, 7]
}

test "one long retreat is one miss" { expect missed_at([9, 0, 4, 5, 7, 9, 11, 20]) == [1] }

test "the cause is her speed, or else whatever she drifted with" {
  var track = track_at([1, 3, 6])
  (along, against) = (Vector(1.0, 0.0), Vector(-1.0, 0.0))
  expect explain(track, Weather { wind: along * 5.0, current: against }).cause == :blown_away
  expect explain(track, Weather { wind: against * 5.0, current: along }).cause == :swept_away
  expect explain(track, Weather {}).cause == :stood_off

  for edit fix in track { fix.throttle = 1 }
  expect explain(track, Weather { wind: along * 5.0 }).cause == :stood_off
  track[0].boat.velocity = along
  expect explain(track, Weather { wind: along * 5.0 }).cause == :overshot
}

// She lies still and points east at this tick, and then drifts that way with both. A wind of 10 m/s
// pushes her with 450 newtons, and so does a current of 0.881 m/s.
fn cause_with_both(wind: F64, gustiness: F64, current: F64, tick: Int) -> Cause {
  var track = track_at([1, 3, 6])
  track[0].tick = tick
  weather = Weather { wind: Vector(wind, 0.0), gustiness, current: Vector(current, 0.0) }
  explain(track, weather).cause
}

test cause_with_both {
  10.0, 0.0, 0.87, 0    => :blown_away
  10.0, 0.0, 0.89, 0    => :swept_away
  // These are in a gust, and in a lull.
  10.0, 0.25, 0.89, 80  => :blown_away
  10.0, 0.25, 0.87, 560 => :swept_away
}

test "when the two forces are equal, it's the wind" {
  track = track_at([1, 3, 6])
  weather = Weather { wind: Vector(11.055415967851333, 0.0), current: Vector(1.0, 0.0) }
  expect track[0].force_of(:wind, weather) == track[0].force_of(:current, weather)
  expect explain(track, weather).cause == :blown_away
}

// She's backing east in neutral, with the wind and the current behind her. All three are in knots.
// It takes 4.97 knots of wind over her stern to push with 3 kg.
fn cause_when_backing(sternway: F64, wind: F64, current: F64) -> Cause {
  east = Vector(knot, 0.0)
  var track = track_at([1, 3, 6])
  track[0].boat = Boat { ..track[0].boat, heading: Vector(-1.0, 0.0), velocity: east * sternway }
  explain(track, Weather { wind: east * wind, current: east * current }).cause
}

test cause_when_backing {
  1.0, 5.98, 0.0 => :blown_away
  1.0, 5.96, 0.0 => :stood_off
  // The air is holding her back with over 3 kg.
  7.0, 1.0, 0.0  => :stood_off
  1.0, 0.0, 0.51 => :swept_away
  1.0, 0.0, 0.49 => :stood_off
  // In each of these, the one that's ruled out has the greater force.
  2.0, 8.0, 1.0  => :blown_away
  0.0, 4.9, 0.1  => :swept_away
}

test "a wind only counts for what it pushes her its own way" {
  // She's crossing a breeze of 3 knots at 4, so most of its force is holding her back.
  var track = track_at([1, 3, 6])
  track[0].boat.velocity = Vector(0.0, 4.0 * knot)
  weather = Weather { wind: Vector(3.0 * knot, 0.0) }
  expect track[0].force_of(:wind, weather) > 3.0 * kilogram
  expect explain(track, weather).cause == :stood_off
}

// She points east, and then drifts with the current, which is astern if she's going astern.
fn cause_at(knots_ahead: F64, knots_sideways: F64, throttle: Notch) -> Cause {
  east = if knots_ahead < 0.0 { -1.0 } else { 1.0 }
  var track = track_at([east, 3.0 * east, 6.0 * east])
  track[0].boat.velocity = Vector(knots_ahead, knots_sideways) * knot
  track[0].throttle = throttle
  explain(track, Weather { current: Vector(east, 0.0) }).cause
}

test cause_at {
  0.81, 0.0, -3  => :overshot
  0.8, 2.0, 1    => :swept_away
  0.0, 2.0, -1   => :swept_away
  -0.8, 2.0, -1  => :swept_away
  -0.81, 0.0, -1 => :backed_past
  -2.0, 0.0, 0   => :swept_away
  -2.0, 0.0, 1   => :swept_away
}

// She points north, and is this far ahead of that place, and well to one side, when she has lost
// it.
fn cause_after(knots_ahead: F64, meters_ahead: F64) -> Cause {
  bow = Vector(0.0, -1.0)
  closest = Boat { heading: bow, velocity: bow * knots_ahead * knot }
  lost = Boat { position: Vector(6.0, -meters_ahead) }
  explain(
    [Fix { tick: 0, boat: closest, throttle: -1 }, Fix { tick: 1, boat: lost }],
    Weather {},
  ).cause
}

test cause_after {
  2.0, 1.0    => :overshot
  2.0, 0.99   => :stood_off
  2.0, -4.0   => :stood_off
  -2.0, -1.0  => :backed_past
  -2.0, -0.99 => :stood_off
  -2.0, 4.0   => :stood_off
}

test "a second approach begins only once she has won back two meters" {
  expect missed_at([9, 1, 6, 4.1, 9]) == [1]
  expect missed_at([9, 1, 6, 4, 9]) == [1, 3]
}
