import ../rules/compass { Point }
import ../rules/day { Current, Stream, Wind }

// A day is worded from its weather, so this checks that rounding never changes a setting.
test "every wind and current is worded as it was set" {
  for from in Point.all {
    for knots in 1..=20 {
      expect wind(Day { wind: Wind { knots, from } }) == "{knots} kn from {from.label}"
    }
  }

  for (to, label) in [(Stream.east, "E"), (Stream.west, "W")] {
    for tenths in 1..=15 {
      expect current(Day { current: Current { tenths, to } })
        == "{tenths / 10}.{tenths % 10} kn to {label}"
    }
  }
}
