import ../words/names
import ./day { Current }
import ./exercise { Exercise }
import ./lessons { Lesson }

fn setup_of(day: Day) -> Setup { Exercise.forecast(day).setup() }

test "she starts as in First landing for port, and The awkward side for starboard" (day: Day) {
  expect setup_of(Day { ..day, side: :port }).start == Lesson.first_landing.setup().start
  expect setup_of(Day { ..day, side: :starboard }).start == Lesson.wrong_side.setup().start
}

test "a day can have the neighbors and the current of Ferry glide" {
  day = setup_of(Day { side: :starboard, current: Current { tenths: 12, to: :east }, gap: 18 })
  expect Setup { ..day, start: Lesson.ferry_glide.setup().start } == Lesson.ferry_glide.setup()
}

test "the gap is measured between the hulls, and is centered on the berth" {
  expect setup_of(Day {}).neighbors == []
  gap = each(16..=30)
  [_, west, east] = setup_of(Day { gap }).obstacles() else panic("there should be two neighbors")
  expect west.shape.corners.map(corner => corner.x).max() == -F64(gap) / 2.0
  expect east.shape.corners.map(corner => corner.x).min() == F64(gap) / 2.0
}

test "the instruments read the wind and the current that were set" (day: Day) {
  weather = setup_of(day).weather
  wind = day.wind.map(it => "{it.knots} kn from {it.from.label}")
  current = day.current.map(it => "{it.tenths / 10}.{it.tenths % 10} kn to {it.to.point.label}")
  expect names.wind(weather.wind_at(0)) == (wind else "Calm")
  expect names.current(weather.current) == (current else "Slack")
  expect weather.gustiness == if day.wind?.is_gusting == true { 0.25 } else { 0.0 }
}

// This goes by where the air and the water really go, and not by the names of the points.
test "the lines that are required are those that hold her against the weather" (day: Day) {
  setup = setup_of(day)
  facing = if day.side == :port { 1.0 } else { -1.0 }
  ahead = [setup.weather.wind, setup.weather.current].map(flow => flow.x * facing)
  off_quay = setup.weather.wind.y
  expect setup.berth.required.has(:stern_spring) == ahead.any(speed => speed < -0.01)
  expect setup.berth.required.has(:bow_spring) == (ahead.any(it => it > 0.01) or off_quay > 0.01)
  expect (day.is_blown_off(), day.is_blown_on()) == (off_quay > 0.01, off_quay < -0.01)
  expect day.has_current_astern() == (ahead[1] > 0.01)
}
