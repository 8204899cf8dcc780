import test_tabs
import ../helpers { choose_moment, open_run, text_of }

// A track that runs straight out from the berth, at these distances.
fn track_at(distances: [F64]) -> List<Fix> {
  List.filled_by(distances.size, tick => Fix {
    tick,
    boat: Boat { position: berth.center + Vector(distances[tick], 0.0) },
  })
}

fn missed_at(distances: [F64]) -> List<Int> {
  misses(track_at(distances), Weather {}).map(miss => miss.tick)
}

expect missed_at([]) == []

test "a wobble on the way in isn't a miss, and nor is passing far off" {
  expect missed_at([20, 7, 3, 6.9, 0]) == []
  expect missed_at([20, 8.1, 20]) == []
}

test "each miss is frozen where she was closest" {
  expect missed_at([20, 8, 2, 3, 6, 15, 7, 5, 9, 0]) == [2, 7]
}

test "one long retreat is one miss" { expect missed_at([9, 0, 4, 5, 7, 9, 11, 20]) == [1] }

test "the cause is her speed, or else whatever she drifted with" {
  var track = track_at([1, 3, 6])
  (along, against) = (Vector(1.0, 0.0), Vector(-1.0, 0.0))
  expect explain(track, Weather { wind: along * 5.0, current: against }).cause == :blown_away
  expect explain(track, Weather { wind: against * 5.0, current: along }).cause == :swept_away
  expect explain(track, Weather {}).cause == :stood_off

  for edit fix in track { fix.throttle = 1 }
  expect explain(track, Weather { wind: along * 5.0 }).cause == :stood_off
  track[0].boat.velocity = along
  expect explain(track, Weather { wind: along * 5.0 }).cause == :overshot
}

// She lies still and points east at this tick, and then drifts that way with both. A wind of 10 m/s
// pushes her with 450 newtons, and so does a current of 0.881 m/s.
fn cause_with_both(wind: F64, gustiness: F64, current: F64, tick: Int) -> Cause {
  var track = track_at([1, 3, 6])
  track[0].tick = tick
  weather = Weather { wind: Vector(wind, 0.0), gustiness, current: Vector(current, 0.0) }
  explain(track, weather).cause
}

test cause_with_both {
  10.0, 0.0, 0.87, 0    => :blown_away
  10.0, 0.0, 0.89, 0    => :swept_away
  // These are in a gust, and in a lull.
  10.0, 0.25, 0.89, 80  => :blown_away
  10.0, 0.25, 0.87, 560 => :swept_away
}

test "when the two forces are equal, it's the wind" {
  track = track_at([1, 3, 6])
  weather = Weather { wind: Vector(11.055415967851333, 0.0), current: Vector(1.0, 0.0) }
  expect track[0].force_of(:wind, weather) == track[0].force_of(:current, weather)
  expect explain(track, weather).cause == :blown_away
}

// She's backing east in neutral, with the wind and the current behind her. All three are in knots.
// It takes 4.97 knots of wind over her stern to push with 3 kg.
fn cause_when_backing(sternway: F64, wind: F64, current: F64) -> Cause {
  east = Vector(knot, 0.0)
  var track = track_at([1, 3, 6])
  track[0].boat = Boat { ..track[0].boat, heading: Vector(-1.0, 0.0), velocity: east * sternway }
  explain(track, Weather { wind: east * wind, current: east * current }).cause
}

test cause_when_backing {
  1.0, 5.98, 0.0 => :blown_away
  1.0, 5.96, 0.0 => :stood_off
  // The air is holding her back with over 3 kg.
  7.0, 1.0, 0.0  => :stood_off
  1.0, 0.0, 0.51 => :swept_away
  1.0, 0.0, 0.49 => :stood_off
  // In each of these, the one that's ruled out has the greater force.
  2.0, 8.0, 1.0  => :blown_away
  0.0, 4.9, 0.1  => :swept_away
}

test "a wind only counts for what it pushes her its own way" {
  // She's crossing a breeze of 3 knots at 4, so most of its force is holding her back.
  var track = track_at([1, 3, 6])
  track[0].boat.velocity = Vector(0.0, 4.0 * knot)
  weather = Weather { wind: Vector(3.0 * knot, 0.0) }
  expect track[0].force_of(:wind, weather) > 3.0 * kilogram
  expect explain(track, weather).cause == :stood_off
}

// She points east, and then drifts with the current, which is astern if she's going astern.
fn cause_at(knots_ahead: F64, knots_sideways: F64, throttle: Notch) -> Cause {
  east = if knots_ahead < 0.0 { -1.0 } else { 1.0 }
  var track = track_at([east, 3.0 * east, 6.0 * east])
  track[0].boat.velocity = Vector(knots_ahead, knots_sideways) * knot
  track[0].throttle = throttle
  explain(track, Weather { current: Vector(east, 0.0) }).cause
}

test cause_at {
  0.81, 0.0, -3  => :overshot
  0.8, 2.0, 1    => :swept_away
  0.0, 2.0, -1   => :swept_away
  -0.8, 2.0, -1  => :swept_away
  -0.81, 0.0, -1 => :backed_past
  -2.0, 0.0, 0   => :swept_away
  -2.0, 0.0, 1   => :swept_away
}

// She points north, and is this far ahead of that place, and well to one side, when she has lost
// it.
fn cause_after(knots_ahead: F64, meters_ahead: F64) -> Cause {
  bow = Vector(0.0, -1.0)
  closest = Boat { heading: bow, velocity: bow * knots_ahead * knot }
  lost = Boat { position: Vector(6.0, -meters_ahead) }
  explain(
    [Fix { tick: 0, boat: closest, throttle: -1 }, Fix { tick: 1, boat: lost }],
    Weather {},
  ).cause
}

test cause_after {
  2.0, 1.0    => :overshot
  2.0, 0.99   => :stood_off
  2.0, -4.0   => :stood_off
  -2.0, -1.0  => :backed_past
  -2.0, -0.99 => :stood_off
  -2.0, 4.0   => :stood_off
}

test "a second approach begins only once she has won back two meters" {
  expect missed_at([9, 1, 6, 4.1, 9]) == [1]
  expect missed_at([9, 1, 6, 4, 9]) == [1, 3]
}

// The rest are whole runs, as the debrief shows them.

// Its time, the speed on the instruments, and the advice.
fn missed_approach(run: Str) -> Text {
  tab = open_run(run)
  choose_moment(tab, "Missed approach")
  text_of(tab, ".instruments div:nth-child(-n+2) dd, .skipper")
}

test "a boat that backed through the berth is told to come out of astern" with test_tabs {
  expect missed_approach("first_landing.0p0e1000d280b920")
    == "0:43 | 1.8 kn | She was making 1.8 kn astern here, and backed on past. Come out of astern sooner."
}

test "a boat that ran on ahead is told to go astern" with test_tabs {
  expect missed_approach("first_landing.0p0f960")
    == "0:19 | 3.6 kn | She was still making 3.6 kn here, and ran on past. Go astern sooner."
}

test "a boat that backed away slowly only drew off" with test_tabs {
  // She's backing at 0.4 knots, and the instruments count her sideways drift too.
  expect missed_approach("first_landing.0p0e780d380c1240")
    == "0:39 | 0.5 kn | This was her closest before she drew off again. Going round beats forcing it."
}

test "a boat that bounced off the quay in neutral was taken by the wind" with test_tabs {
  expect missed_approach("blown_off.0p0e0i880d0k1400")
    == "0:24 | 0.9 kn | This was her closest, and then the wind took her. Get a line fast, and motor on it."
}

test "a bow that hits the quay at speed and blows straight out didn't run on past" with test_tabs {
  expect missed_approach("blown_off.0p0e0j1020k0d800")
    == "0:27 | 1.2 kn | This was her closest, and then the wind took her. Get a line fast, and motor on it."
}

test "a stern that's stopped by the quay didn't back on past" with test_tabs {
  said = missed_approach("blown_on.0p0e0l160k780c440v260a160g440")
  expect said.starts_with("0:44 |")
  expect said.ends_with(
    "| This was her closest before she drew off again. Going round beats forcing it."
  )
}

test "a breath of wind or current that she's outrunning isn't blamed" with test_tabs {
  (run, instruments) = each(
    ("day-port-E1-slack-open.0p0e1000d280b400d900", "0:43 | 1.6 kn"),
    ("day-port-E2-slack-open.0p0e1000d280b400d900", "0:43 | 1.6 kn"),
    ("day-port-calm-W1-open.0p0e1000d280b360d900", "0:41 | 1.5 kn"),
  )
  expect missed_approach(run)
    == "{instruments} | This was her closest before she drew off again. Going round beats forcing it."
}

test "a current that she's only a little faster than still took her" with test_tabs {
  expect missed_approach(
    "day-starboard-calm-E4-17.0q0e0j280f0l380d220e0h300d0i100c0k20E40s180F22d2400"
  )
    == "0:44 | 0.8 kn | This was her closest, and then the current took her. Get the bow line fast sooner."
}
