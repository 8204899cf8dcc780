import ./day { Gap }

// Eight days are enough to fill the list, and few enough that one often comes up again.
type FewGaps = Int where 16 <= it <= 23

// A day is still listed if fewer than six others have been sailed since, and its stars go back to
// when it was last pushed out.
fn stars_listed(runs: [(FewGaps, Stars)], gap: Gap) -> Int? {
  var best: Int? = none, since = Set<Int>()
  for (sailed, stars) in runs {
    if sailed == gap {
      best = max(best else 0, stars)
      since = Set<Int>()
    } else {
      _ = since.add(sailed)
      if since.size == 6 { best = none }
    }
  }

  best
}

test "after any runs, the list has the last six days, each with its own best stars" (
  runs: List<(FewGaps, Stars)>,
) {
  var recent = RecentDays()
  for (gap, stars) in runs { recent.enter(Day { gap }, stars) }

  var expected = List<SailedDay>()
  for (gap, _) in runs.reversed() {
    stars = stars_listed(runs, gap) else continue
    sailed = SailedDay { day: Day { gap }, stars }
    if not expected.has(sailed) { expected.push(sailed) }
  }

  expect recent.all == expected
}

test "any day is saved and read back" (day: Day, stars: Stars) {
  var recent = RecentDays()
  recent.enter(day, stars)
  expect json.try_decode<RecentDays>(json.encode(recent)) == recent
}
