import ./units { ticks_per_second }

// Where each swell starts. Generated numbers lean toward small ones, so each half is drawn alone.
fn gusts_of(slow: u16, quick: u16) -> Gusts { (u32(slow) << 16) | quick }

// The wind at each tick of the longest attempt, as a share of the speed that's set.
fn shares(gusts: Gusts, seconds: Int = 600) -> List<F64> {
  weather = Weather { wind: Vector(1.0, 0.0), gustiness: 0.25, gusts }
  List.filled_by(seconds * ticks_per_second + 1, tick => weather.wind_at(tick).x)
}

// The most ticks in a row for which this doesn't hold.
fn longest_wait(wind: [F64], holds: fn(F64) -> Bool) -> Int {
  var longest = 0, waited = 0
  for share in wind {
    waited = if holds(share) { 0 } else { waited + 1 }
    longest = max(longest, waited)
  }

  longest
}

fn check_feel(gusts: Gusts) {
  wind = shares(gusts)
  (second, minute) = (ticks_per_second, 60 * ticks_per_second)
  expect wind.all(share => 0.75 <= share <= 1.25)
  expect (wind.sum() / F64(wind.size)).is_near(1.0, 0.003)
  expect longest_wait(wind, share => share >= 1.1) < minute
  expect longest_wait(wind, share => share <= 0.9) < minute

  // No tick has more than its part of the eighth that a second may have.
  steps = List.filled_by(wind.size - 1, tick => (wind[tick + 1] - wind[tick]).abs())
  expect steps.all(step => step <= 0.125 / F64(second))
}

test "any gusts average the wind, come every minute, and keep to their limits" (
  slow: u16,
  quick: u16,
) {
  check_feel(gusts_of(slow, quick))
}

test "so do gusts that start at each eighth of each swell" {
  for slow in 0..8 {
    for quick in 0..8 { check_feel(gusts_of(u16(slow * 8192), u16(quick * 8192))) }
  }
}

test "a gusting wind holds its direction" (slow: u16, quick: u16, tick: u16) {
  weather = Weather { wind: Vector(3.0, -4.0), gustiness: 0.25, gusts: gusts_of(slow, quick) }
  expect (weather.wind_at(tick).unit() - Vector(0.6, -0.8)).length() < 1e-12
}

fn first_share(slow: u16, quick: u16) -> Text {
  shares(gusts_of(slow, quick), seconds: 0)[0].to_fixed(4)
}

// She may begin in a gust or a lull. 16,384 is a quarter of a cycle, and so a swell's peak.
test first_share {
  0, 0         => "1.0000"
  16384, 0     => "1.1625"
  0, 16384     => "1.0875"
  16384, 16384 => "1.2500"
  49152, 49152 => "0.7500"
}
