import test_tabs { BrowserTab, css, open_tab, wait }
import ../helpers {
  choose_lesson, choose_moment, make_first_landing, open_day, open_lesson, sail_at_helm, set_day,
  settings, take_helm, text_of,
}

with test_tabs

fn stars_for(tab: BrowserTab, number: Int) -> Text? {
  tab.attribute(css("nav button:nth-child({number}) .stars"), "aria-label")
}

test "a lesson keeps its best stars, through a worse landing and a reload" {
  tab = take_helm("First landing")
  make_first_landing(tab)
  wait(6s)

  tab.click("Try again")
  tab.press("1")
  make_first_landing(tab)
  wait(6s)
  expect text_of(tab, "h2, .score .won") == "★★ | Moored, with a slip"

  tab.reload()
  expect stars_for(tab, 1) == "3 of 3 stars" and stars_for(tab, 2) == "0 of 3 stars"
}

test "giving up earns nothing" {
  tab = take_helm("First landing")
  wait(5s)
  tab.click("Stop and debrief")
  expect stars_for(tab, 1) == "0 of 3 stars"
  tab.reload()
  expect stars_for(tab, 1) == "0 of 3 stars"
}

test "the stars that are saved are the ones that were earned" {
  // With no fenders she's scraped, and a throw at the start falls short.
  (run, stars) = each(("0e", 1), ("0r0p0e", 2), ("0p0e", 3))
  tab = sail_at_helm("first_landing.{run}780d380c280d0r0D260s0E600", 55)
  expect text_of(tab, ".score .won") == "★".repeat(stars)
  tab.reload()
  expect stars_for(tab, 1) == "{stars} of 3 stars"
}

test "watching the skipper earns nothing" {
  tab = open_lesson("First landing")
  tab.click("Watch the skipper")
  choose_moment(tab, "All fast")
  expect stars_for(tab, 1) == "0 of 3 stars"
}

test "a logbook that can't be read counts as empty" {
  tab = open_lesson("First landing")
  tab.store(:local, "logbook", `{"best":{"first_landing":2}}`)
  expect stars_for(tab, 1) == "2 of 3 stars"
  tab.store(:local, "logbook", `{"best":{"first_landing":9}}`)
  tab.reload()
  expect stars_for(tab, 1) == "0 of 3 stars"
}

test "stars go to the lesson that was sailed, and going back to the debrief adds none" {
  tab = take_helm("The awkward side")

  // These are the skipper's orders, after a throw that falls short.
  for (keys, then) in [
    ("2 f f up right", 6s), ("m", 8.5s), ("n", 18s), ("left left left up", 4s),
    ("m down down", 6.5s), ("n 1 4", 10.5s), ("1 4", 10s),
  ] {
    for key in keys.words() { tab.press(key) }
    wait(then)
  }

  tab.click("Watch the skipper")
  tab.click("Back to your debrief")
  expect stars_for(tab, 1) == "0 of 3 stars" and stars_for(tab, 2) == "2 of 3 stars"
}

const calm_landing = "day-port-calm-slack-open.0p0e780d380c280d0r0D260s0E600"

// The weather of each recent day, and its stars. A north wind is just its figure.
fn recent_weather(tab: BrowserTab) -> Text {
  choose_lesson(tab, "Your day")
  (winds, stars) = (tab.texts(css(".recent .weather")), tab.texts(css(".recent .won")))
  List
    .filled_by(
      winds.size,
      i => "{winds[i]}{stars[i]}".replace(" kn from N", "").replace(" · Slack", ""),
    )
    .join(", ")
}

fn sail_and_stop(tab: BrowserTab) {
  for button in ["Take the helm", "Stop and debrief", "Change the day"] { tab.click(button) }
}

test "the last six days are listed newest first, each once, with its own best stars" {
  tab = sail_at_helm(calm_landing, 55)
  expect recent_weather(tab) == "Calm★★★"
  expect tab.texts(css("nav .won")).join("") == "" and tab.stored(:local, "logbook") is none

  for control in ["NE", "Gusting"] { tab.click(control) }
  sail_and_stop(tab)
  expect recent_weather(tab) == "Calm★★★"

  for knots in [1, 2, 3, 4, 5, 2] {
    set_day(tab, "day-port-N{knots}-slack-open")
    sail_and_stop(tab)
  }

  expect recent_weather(tab) == "2, 5, 4, 3, 1, Calm★★★"
  tab.type("Wind", "9")
  tab.reload()
  expect recent_weather(tab) == "2, 5, 4, 3, 1, Calm★★★"
  expect settings(tab) == "Port | 2 kn from N | Slack | Open quay"

  tab.type("Wind", "6")
  sail_and_stop(tab)
  expect recent_weather(tab) == "6, 2, 5, 4, 3, 1"
  tab.type("Wind", "0")
  sail_and_stop(tab)
  expect recent_weather(tab) == "Calm, 6, 2, 5, 4, 3"
}

test "choosing a recent day sets it, and leaves the list as it is" {
  tab = open_day("day-starboard-N15g-W8-20")
  sail_and_stop(tab)
  set_day(tab, "day-port-N3-slack-open")
  sail_and_stop(tab)
  tab.click(css(".recent li:last-child button"))
  expect settings(tab) == "Starboard | 15 kn from N, gusting | 0.8 kn to W | 20 m gap"
  expect text_of(tab, ".instruments dd") == "0:00 | 1.2 kn | 15 kn from N | 0.8 kn to W"
  expect text_of(tab, ".recent [aria-pressed=true] .conditions span")
    == "15 kn from N, gusting · 0.8 kn to W | Starboard side to · 20 m gap"
  expect recent_weather(tab) == "3, 15, gusting · 0.8 kn to W"
}

test "a day isn't listed for being watched, or until its own attempt's debrief" {
  tab = open_day("day-port-SW15g-E8-20")
  sail_and_stop(tab)
  tab.visit("/#{calm_landing}")
  expect text_of(tab, ".score .won") == "★★★"
  tab.click("Take the helm")
  wait(2s)
  expect recent_weather(open_tab("/")) == "15 kn from SW, gusting · 0.8 kn to E"
  tab.click("Stop and debrief")
  expect recent_weather(tab) == "Calm, 15 kn from SW, gusting · 0.8 kn to E"
}

test "a lesson's stars don't count for a day, and there are no recent days at first" {
  tab = take_helm("First landing")
  make_first_landing(tab)
  wait(6s)
  expect stars_for(tab, 1) == "3 of 3 stars" and recent_weather(tab) == ""
  expect text_of(tab, ".recent p").starts_with("None yet.")
  sail_and_stop(tab)
  expect stars_for(tab, 1) == "3 of 3 stars" and recent_weather(tab) == "Calm"
}

test "two tabs that sail at once each keep their own day, and both days are listed" {
  tabs = [open_day("day-port-N1-slack-open"), open_day("day-port-N2-slack-open")]
  for button in ["Take the helm", "Stop and debrief", "Try again", "Stop and debrief"] {
    for tab in tabs { tab.click(button) }
  }

  for index, tab in tabs {
    expect recent_weather(tab) == "2, 1"
    expect settings(tab) == "Port | {index + 1} kn from N | Slack | Open quay"
  }
}

test "recent days that can't be read count as none, and the lessons keep their stars" {
  gale = `{"day":{"wind":{"knots":21,"from":"north"}},"stars":1}`
  breeze = gale.replace("21", "7")
  (stored, listed) = each((breeze, "7★"), (gale, ""), ("{breeze},{breeze}", ""))
  tab = open_tab("/")
  tab.store(:local, "logbook", `{"best":{"first_landing":2}}`)
  tab.store(:local, "recent_days", "\{\"all\":[{stored}]}")
  tab.reload()
  expect recent_weather(tab) == listed and stars_for(tab, 1) == "2 of 3 stars"
}
