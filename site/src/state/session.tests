import test_tabs { BrowserTab, css, wait }
import ../helpers {
  choose_lesson, choose_moment, drawn_boat, open_day, set_day, take_helm, text_of,
}

with test_tabs

const gusting_day = "day-starboard-NW16g-slack-open"

// The instruments' wind, now and at each of the next seconds. It has to be from NW.
fn note_wind(tab: BrowserTab, seconds: Int) -> List<Int> {
  var noted = List<Int>()
  for second in 0..=seconds {
    if second > 0 { wait(1s) }
    shown = tab.texts(css(".instruments dd"))[2]
    noted.push(shown.strip_suffix(" kn from NW")?.to_int() else panic("the wind isn't from NW"))
  }

  noted
}

type Restart = start_over | try_again | reload

fn begin_again(tab: BrowserTab, restart: Restart) {
  match restart {
    :start_over => tab.click("Start over")
    :try_again => for button in ["Stop and debrief", "Try again"] { tab.click(button) }
    :reload => {
      tab.reload()
      choose_lesson(tab, "Your day")
      set_day(tab, gusting_day)
      tab.click("Take the helm")
    }
  }
}

test "ten attempts on a gusting day meet different gusts, however they're begun" {
  set_time_limit(120s)
  restart = each(Restart.all)
  tab = open_day(gusting_day)
  tab.click("Take the helm")
  var lists = List<List<Int>>()
  for _ in 0..10 {
    begin_again(tab, restart)
    lists.push(note_wind(tab, 15))
    expect text_of(tab, ".time") == "0:15"
  }

  expect lists.all(list => list.all(knots => 12 <= knots <= 20))
  expect lists.count(list => lists.count(other => other == list) == 1) >= 8
}

// About one attempt in four begins in each, so it takes more than ten to be sure of seeing both.
test "an attempt may begin in a gust or in a lull" {
  tab = open_day(gusting_day)
  tab.click("Take the helm")
  var first = List<Int>()
  for _ in 0..60 {
    tab.click("Start over")
    first += note_wind(tab, 0)
  }

  expect first.any(knots => knots >= 18) and first.any(knots => knots <= 14)
}

test "in a minute, the instruments show a gust and a lull, and never jump" {
  tab = open_day(gusting_day)
  tab.click("Take the helm")
  tab.click("Slow ahead")
  wind = note_wind(tab, 60)
  expect text_of(tab, ".time") == "1:00"
  expect wind.any(knots => knots >= 18) and wind.any(knots => knots <= 14)
  for second in 1..=60 { expect (wind[second] - wind[second - 1]).abs() <= 2 }
}

test "the debrief has the wind that was on the instruments at the helm" {
  tab = open_day(gusting_day)
  tab.click("Take the helm")
  (wind, boat) = (note_wind(tab, 15), drawn_boat(tab))
  tab.click("Stop and debrief")
  choose_moment(tab, "Stopped here")
  expect drawn_boat(tab) == boat
  for knots in reverse wind {
    expect note_wind(tab, 0) == [knots]
    tab.press("left")
  }
}

test "attempts in different gusts are all on one day, whose briefing shows the speed that's set" {
  tab = open_day(gusting_day)
  for _ in 0..3 {
    tab.click("Take the helm")
    wait(2s)
    tab.click("Stop and debrief")
    expect text_of(tab, ".conditions .weather") == "16 kn from NW, gusting · Slack"
    tab.click("Change the day")
    expect note_wind(tab, 0) == [16]
  }

  expect text_of(tab, ".recent .weather") == "16 kn from NW, gusting · Slack"
}

// The clock, and the switches on the chart that are on.
fn clock_and_switches(tab: BrowserTab) -> Text { text_of(tab, ".time, .tools [aria-pressed=true]") }

test "the helm and the debrief each have their own triple speed, and the forces stay on" {
  tab = take_helm("First landing")
  for key in ["v", "t"] { tab.press(key) }
  wait(2s)
  expect clock_and_switches(tab) == "0:06 | Forces | 3× speed"

  tab.click("Stop and debrief")
  expect clock_and_switches(tab) == "0:06"
  for button in ["3× speed", "Play"] { tab.click(button) }
  wait(1s)
  expect clock_and_switches(tab) == "0:03 | 3× speed"

  tab.click("Retake last 10 s")
  expect clock_and_switches(tab) == "0:00 | Forces | Pause"
  for button in ["Go on", "3× speed"] { tab.click(button) }
  wait(1s)
  expect clock_and_switches(tab) == "0:03 | Forces | 3× speed"
  tab.click("Start over")
  expect clock_and_switches(tab) == "0:00 | Forces"
}
