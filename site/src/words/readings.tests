import ../rules/day { Day, Wind }
import ../rules/weather { Gusts }
import ../samples { after_ticks }

test "going astern, the readings match the sums done by hand" {
  world = after_ticks(World(:lesson(:first_landing)).after_order(:throttle(-2)), 40)

  // 1300 N is 133 kg. The walk is 35% of that, and acts four meters aft.
  expect of(world)[..2].map(reading => (reading.name, reading.kilograms, reading.turning))
    == [("Engine", 133, 0), ("Prop walk", 46, 186)]
  expect not of(world).any(reading => reading.force.source is :rudder | :current)
}

fn wind_force_in(gusts: Gusts) -> Int? {
  day = Day { wind: Wind { knots: 16, from: :west, is_gusting: true } }
  of(World(:day(day, gusts))).first_where(reading => reading.name == "Wind")?.kilograms
}

// She starts at 1.2 knots on a course of 71°. In 16 knots she feels 7.17 m/s from astern and
// 2.68 m/s from abeam, which push with 247 N and 195 N. The others are 20 knots and 12.
test wind_force_in {
  0           => 32
  0x4000_4000 => 51
  0xC000_C000 => 17
}

test "the current's share is told apart from the drag of her own way" {
  // At 0.8 knots the drag is 146 N, and at 2 knots through the water it's 576 N.
  expect of(World(:lesson(:ferry_glide))).map(reading => (reading.name, reading.kilograms))
    == [("Current", 44), ("Water drag", 15)]
}
