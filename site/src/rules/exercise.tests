import ../samples { debrief_of, gusty_landing, gusty_orders, same_in_steady_wind }
import ../words/names
import ../words/verdicts
import ./vector { Vector }

fn moments(run: Str) -> List<Text> {
  debrief_of(run).freezes.map(freeze => {
    "{names.clock(freeze.tick)} {verdicts.title(freeze.event)}, {verdicts.detail(freeze.event)}"
  })
}

test "a calm day to port is sailed just as First landing is" {
  controls = "0p0e780d380c280d0r0D260s0E200"
  (calm, lesson) = ("day-port-calm-slack-open.{controls}", "first_landing.{controls}")
  expect debrief_of(calm).freezes == debrief_of(lesson).freezes
  expect debrief_of(calm).track == debrief_of(lesson).track
  expect moments(calm).size == 3 and moments(calm)[2] == "0:47 All fast, "
  expect debrief_of(calm).stars() == 3
}

fn contacts(run: Str) -> List<Text> { moments(run).filter(moment => moment.ends_with(" kn")) }

test "the controls that hit Puffin in a short gap miss her in a long one" {
  expect contacts("day-starboard-calm-slack-16.0q0e0n120k900")
    == ["0:17 Bumped Puffin, bow, 0.9 kn"]

  wide = contacts("day-starboard-calm-slack-30.0q0e0n120k900")
  expect wide.size == 2 and wide.all(it => it.starts_with("0:23") and it.contains("the quay"))
}

fn ending_on(name: Str) -> Vector {
  debrief_of("{name}.{gusty_orders}").replay.world.boat.position
}

// Links that have been shared end just where they always have.
test ending_on {
  "day-port-calm-W5-open"     => Vector(6.993111002940473, 10.019153108027071)
  "day-starboard-NW16-E8-20"  => Vector(1.3361579170687767, 2.646908181324222)
  "day-starboard-NW16g-E8-20" => Vector(0.9003511486261704, 2.7287964588396614)
}

test "a run that's timed for the usual gusts doesn't come off in others" {
  other = debrief_of("day-starboard-NW16g-E8-20.g2147516416.{gusty_orders}")
  expect other.stars() < 3 and other.replay.world.setup.weather.gusts == 0x8000_8000
}

test "a run that's timed for the gusts crashes in a steady wind" {
  expect moments(gusty_landing) == ["0:36 Kissed the quay, stern, 0.3 kn", "0:59 All fast, "]
  expect debrief_of(gusty_landing).stars() == 3
  expect contacts(same_in_steady_wind).size == 3 and debrief_of(same_in_steady_wind).stars() == 1
  expect contacts(same_in_steady_wind)[0] == "0:32 Crashed into the quay, stern, 1.3 kn"
}
