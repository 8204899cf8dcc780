import test_tabs { BrowserTab, css, open_tab, wait }
import ../helpers {
  choose_lesson, choose_moment, crash_and_debrief, drawn_boat, follow_link, open_day, settings,
  text_of,
}
import ../samples { gusty_landing, same_in_steady_wind }

with test_tabs

test "a friend who opens the link gets the identical list of contacts" {
  tab = crash_and_debrief()
  friend = open_tab("/#{copied_run(tab)}", browser: "friend")
  expect friend.is_visible("Crashed into the quay") and not friend.is_visible("Retake last 10 s")
  expect text_of(friend, ".freezes button") == text_of(tab, ".freezes button")
}

test "a link opens its own lesson, and isn't opened again by a reload" {
  tab = open_tab("/#ferry_glide.0e80")
  expect text_of(tab, "nav [aria-current] > span") == "Ferry glide"
  tab.reload()
  expect text_of(tab, "h2") == "First landing"
}

test "a damaged link says so, and leaves the page usable" {
  tab = open_tab("/#first_landing.0e5Z")
  expect tab.is_visible("That link doesn't hold a run that can be replayed.")
  expect tab.is_visible("Take the helm")
}

test "the longest run, which leans on the quay for ten minutes, opens and plays" {
  set_time_limit(120s)
  tab = open_tab("/")
  tab.visit("/#blown_on.0p0e700d23300")
  expect tab.is_visible("Out of time")
  wait(2.5s)
  expect text_of(tab, ".time") == "0:02"
}

test "a ten-minute run in the strongest wind and the shortest gap opens and plays" {
  set_time_limit(120s)
  tab = open_tab("/#day-port-S20g-E1-16{each("", ".g4294967295")}.0p0e700d23300")
  expect tab.is_visible("Out of time")
  wait(2.5s)
  expect text_of(tab, ".time") == "0:02"
}

test "a link that was edited to go on after she's moored ends where she was moored" {
  tab = open_tab("/#first_landing.0p0e780d380c280d0r0D260s0E600g400")
  expect text_of(tab, ".freezes strong") == "Kissed the quay | Kissed the quay | All fast"
  expect text_of(tab, ".freezes li:last-child time, .transport time") == "0:47 | 0:47"
  expect text_of(tab, "h2, .score .won") == "★★★ | Sweetly done"

  // They're a friend's stars, so the logbook doesn't get them.
  expect text_of(tab, "nav button:first-child .won") == ""
}

test "an older link to a gusting day is watched in the conditions that it was sailed in" {
  tab = open_day("day-port-S5-W2-open")
  tab.visit("/#{gusty_landing}")
  expect text_of(tab, ".instruments dd") == "0:00 | 1.2 kn | 16 kn from NW | 0.8 kn to E"
  expect text_of(tab, ".conditions span")
    == "16 kn from NW, gusting · 0.8 kn to E | Starboard side to · 20 m gap"
  expect text_of(tab, ".freezes button") == "0:36 Kissed the quay stern, 0.3 kn | 0:59 All fast"
  expect text_of(tab, ".actions button") == "Take the helm | Change the day"
}

test "the helm can be taken in the conditions of a day's link" {
  tab = open_day("day-port-S5-W2-open")
  tab.visit("/#{same_in_steady_wind}")
  watched = text_of(tab, ".freezes button")
  expect watched.starts_with("0:32 Crashed into the quay") and watched.ends_with("All fast")

  tab.click("Take the helm")
  follow_link(tab, same_in_steady_wind, 60)
  expect text_of(tab, ".freezes button") == watched
  expect text_of(tab, ".score .won") == "★"
  expect text_of(tab, ".actions button")
    == "Try again | Retake last 10 s | Change the day | Copy link"
}

test "a link is watched in its own gusts, and the day's briefing then shows the speed that's set" {
  // Both swells start at their peaks, a quarter above the 16 knots.
  tab = open_tab("/#day-starboard-NW16g-slack-open.g1073758208.400")
  expect text_of(tab, ".instruments dd") == "0:00 | 1.2 kn | 20 kn from NW | Slack"
  tab.click("Change the day")
  expect text_of(tab, ".instruments dd") == "0:00 | 1.2 kn | 16 kn from NW | Slack"
}

test "a friend's day becomes Your day only when it's taken up" {
  theirs = "Starboard | 16 kn from NW, gusting | 0.8 kn to E | 20 m gap"
  (button, expected) = each(
    ("3× speed", "Port | 5 kn from S | 0.2 kn to W | Open quay"),
    ("Take the helm", theirs),
    ("Change the day", theirs),
  )
  tab = open_day("day-port-S5-W2-open")
  tab.visit("/#{gusty_landing}")
  tab.click(button)
  choose_lesson(tab, "Your day")
  expect settings(tab) == expected
}

fn copied_run(tab: BrowserTab) -> Text {
  tab.click("Copy link")
  copied = tab.copied() else panic("nothing was copied")
  (_, some(run)) = copied.cut('#') else panic("the link holds no run")
  run
}

test "a run keeps its conditions through a retake and a link, whatever is set later" {
  tab = open_day("day-port-SW15g-E8-20")
  tab.click("Take the helm")
  wait(20s)
  for button in ["Stop and debrief", "Retake last 10 s", "Go on"] { tab.click(button) }
  wait(12s)
  tab.click("Stop and debrief")
  choose_moment(tab, "Stopped here")
  shown = ".conditions span, .instruments dd, .freezes button, .forces td"
  (seen, boat, run) = (text_of(tab, shown), drawn_boat(tab), copied_run(tab))
  expect run.starts_with("day-port-SW15g-E8-20.")
  expect seen.contains("15 kn from SW, gusting · 0.8 kn to E | Port side to · 20 m gap")

  tab.click("Change the day")
  expect settings(tab) == "Port | 15 kn from SW, gusting | 0.8 kn to E | 20 m gap"
  tab.type("Wind", "0")
  tab.visit("/#{run}")
  choose_moment(tab, "Stopped here")
  expect text_of(tab, shown) == seen and drawn_boat(tab) == boat
}

test "a retake keeps the attempt's gusts, and taking the helm from its link doesn't" {
  tab = open_day("day-starboard-NW16g-slack-open")
  tab.click("Take the helm")
  wait(12s)
  tab.click("Stop and debrief")
  (run, boat) = (copied_run(tab), drawn_boat(tab))
  expect run.starts_with("day-starboard-NW16g-slack-open.g")
  for button in ["Retake last 10 s", "Go on"] { tab.click(button) }
  wait(10s)
  tab.click("Stop and debrief")
  expect copied_run(tab) == run and drawn_boat(tab) == boat

  tab.visit("/#{run}")
  tab.click("Take the helm")
  wait(12s)
  tab.click("Stop and debrief")
  expect copied_run(tab).starts_with("day-starboard-NW16g-slack-open.g")
  expect copied_run(tab) != run and drawn_boat(tab) != boat
}

test "starting over and trying again keep the day" {
  tab = open_day("day-starboard-E9-W4-17")
  for button in [
    "Take the helm", "Start over", "Stop and debrief", "Try again", "Stop and debrief",
  ] {
    tab.click(button)
    expect text_of(tab, ".instruments dd") == "0:00 | 1.2 kn | 9 kn from E | 0.4 kn to W"
  }

  expect copied_run(tab) == "day-starboard-E9-W4-17.0"
}

test "a day at the limits opens, and one beyond them is refused like any bad link" {
  (name, is_refused) = each(
    ("day-port-N20g-W15-16", false),
    ("day-starboard-SE1-E1-30", false),
    ("day-port-N21-slack-open", true),
    ("day-port-N05-slack-open", true),
  )
  tab = open_tab("/#{name}.40")
  expect tab.is_visible("That link doesn't hold a run that can be replayed.") == is_refused
  expect text_of(tab, "h2") == if is_refused { "First landing" } else { "Not moored yet" }
}
