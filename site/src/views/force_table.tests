import test_tabs { css }
import ../helpers { choose_moment, open_run }

with test_tabs

test "each force has its size and the way that it turns her, with the strongest first" {
  tab = open_run("day-starboard-NW16g-slack-open.g3330359800.0e0l0m1800")
  choose_moment(tab, "Crashed into the quay")
  expect tab.texts(css(".forces td")).chunks(3).map(cells => cells.join(" | ")) == [
    "Bow impact | 2,432 kg | 195 kg·m ↺",
    "Engine | 76 kg | –",
    "Wind | 57 kg | 24 kg·m ↻",
    "Water drag | 42 kg | 93 kg·m ↺",
    "Rudder | 32 kg | 155 kg·m ↻",
  ]
}

test "once she has drifted to a stop in a calm, the table says that nothing is acting" {
  set_time_limit(120s)
  tab = open_run("first_landing.24000")
  expect not tab.is_visible("Nothing is acting on her.")
  choose_moment(tab, "Out of time")
  expect tab.is_visible("Nothing is acting on her.")
}
