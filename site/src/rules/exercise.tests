import ../samples { debrief_of, gusty_landing, gusty_orders, same_in_steady_wind }
import ../words/names
import ../words/verdicts
import ./day { Current, Wind }
import ./vector { Vector }

test "she starts as in First landing for port, and The awkward side for starboard" (day: Day) {
  expect lay_out(Day { ..day, side: :port }).start == Lesson.first_landing.setup().start
  expect lay_out(Day { ..day, side: :starboard }).start == Lesson.wrong_side.setup().start
}

test "a day can have the neighbors and the current of Ferry glide" {
  day = lay_out(Day { side: :starboard, current: Current { tenths: 12, to: :east }, gap: 18 })
  expect Setup { ..day, start: Lesson.ferry_glide.setup().start } == Lesson.ferry_glide.setup()
}

test "the gap is measured between the hulls, and is centered on the berth" {
  expect lay_out(Day {}).neighbors == []
  gap = each(16..=30)
  [_, west, east] = lay_out(Day { gap }).obstacles() else panic("there should be two neighbors")
  expect west.shape.corners.map(corner => corner.x).max() == -F64(gap) / 2.0
  expect east.shape.corners.map(corner => corner.x).min() == F64(gap) / 2.0
}

test "the instruments read the wind and the current that were set" (day: Day) {
  weather = lay_out(day).weather
  wind = day.wind.map(it => "{it.knots} kn from {it.from.label}")
  current = day.current.map(it => "{it.tenths / 10}.{it.tenths % 10} kn to {it.to.point.label}")
  expect names.wind(weather.wind_at(0)) == (wind else "Calm")
  expect names.current(weather.current) == (current else "Slack")
  expect weather.gustiness == if day.wind?.is_gusting == true { 0.25 } else { 0.0 }
}

// This goes by where the air and the water really go, and not by the names of the points.
test "the lines that are required are those that hold her against the weather" (day: Day) {
  setup = lay_out(day)
  ahead = [setup.weather.wind, setup.weather.current].map(flow => flow.x * setup.berth.facing())
  off_quay = setup.weather.wind.y
  expect setup.berth.required.has(:stern_spring) == ahead.any(speed => speed < -0.01)
  expect setup.berth.required.has(:bow_spring) == (ahead.any(it => it > 0.01) or off_quay > 0.01)
  expect (day.is_blown_off(), day.is_blown_on()) == (off_quay > 0.01, off_quay < -0.01)
  expect day.has_current_astern() == (ahead[1] > 0.01)
}

fn moments(run: Str) -> List<Text> {
  debrief_of(run).freezes.map(freeze => {
    "{names.clock(freeze.tick)} {verdicts.title(freeze.event)}, {verdicts.detail(freeze.event)}"
  })
}

test "a calm day to port is sailed just as First landing is" {
  controls = "0p0e780d380c280d0r0D260s0E200"
  (calm, lesson) = ("day-port-calm-slack-open.{controls}", "first_landing.{controls}")
  expect debrief_of(calm).freezes == debrief_of(lesson).freezes
  expect debrief_of(calm).track == debrief_of(lesson).track
  expect moments(calm).size == 3 and moments(calm)[2] == "0:47 All fast, "
  expect debrief_of(calm).stars() == 3
}

fn contacts(run: Str) -> List<Text> { moments(run).filter(moment => moment.ends_with(" kn")) }

test "the controls that hit Puffin in a short gap miss her in a long one" {
  expect contacts("day-starboard-calm-slack-16.0q0e0n120k900")
    == ["0:17 Bumped Puffin, bow, 0.9 kn"]

  wide = contacts("day-starboard-calm-slack-30.0q0e0n120k900")
  expect wide.size == 2 and wide.all(it => it.starts_with("0:23") and it.contains("the quay"))
}

fn ending_on(name: Str) -> Vector {
  debrief_of("{name}.{gusty_orders}").replay.world.boat.position
}

// Links that have been shared end just where they always have.
test ending_on {
  "day-port-calm-W5-open"     => Vector(6.993111002940473, 10.019153108027071)
  "day-starboard-NW16-E8-20"  => Vector(1.3361579170687767, 2.646908181324222)
  "day-starboard-NW16g-E8-20" => Vector(0.9003511486261704, 2.7287964588396614)
}

test "a run that's timed for the usual gusts doesn't come off in others" {
  other = debrief_of("day-starboard-NW16g-E8-20.g2147516416.{gusty_orders}")
  expect other.stars() < 3 and other.replay.world.setup.weather.gusts == 0x8000_8000
}

test "a run that's timed for the gusts crashes in a steady wind" {
  expect moments(gusty_landing) == ["0:36 Kissed the quay, stern, 0.3 kn", "0:59 All fast, "]
  expect debrief_of(gusty_landing).stars() == 3
  expect contacts(same_in_steady_wind).size == 3 and debrief_of(same_in_steady_wind).stars() == 1
  expect contacts(same_in_steady_wind)[0] == "0:32 Crashed into the quay, stern, 1.3 kn"
}
