import test_tabs { css, open_tab, wait }
import ./helpers {
  Drawn, choose_lesson, drawn_boat, numbers_in, open_lesson, open_run, take_helm, text_of,
}

with test_tabs

test "a briefing shows its lesson's boat, weather and lines, and nothing moves yet" {
  tab = open_lesson("Ferry glide")
  tab.press("up")
  wait(3s)
  expect drawn_boat(tab) == Drawn { x: 17.0, y: 12.0, degrees: 180.0 }
  expect text_of(tab, ".instruments dd") == "0:00 | 0.8 kn | Calm | 1.2 kn to E"
  expect text_of(tab, ".goal strong") == "bow line, stern spring, stern line"
  expect numbers_in(tab, ".track", "points").starts_with([17.0, 12.0])

  choose_lesson(tab, "Spring her in")
  expect text_of(tab, ".instruments dd") == "0:00 | 1.5 kn | 13 kn from N | Slack"
}

test "the first landing in README.md ends as it says, by its keys and by its link" {
  tab = take_helm("First landing")
  for (keys, then) in [("f up", 20s), ("n", 10s), ("down", 5s), ("n 1 4", 7s), ("1 4", 6s)] {
    for key in keys.words() { tab.press(key) }
    wait(then)
  }

  shown = "h2, .score .won, .freezes strong, .transport time"
  expect text_of(tab, shown)
    == "0:47 | ★★★ | Sweetly done | Kissed the quay | Kissed the quay | All fast"
  expect text_of(open_run("first_landing.0p0e800d400c200d0r0D280s0E800"), shown)
    == text_of(tab, shown)
}

test "the keys move the throttle and the wheel a notch at a time, as far as their stops" {
  tab = take_helm("First landing")
  for key in ["up", "up", "up", "up", "down", "left", "left"] { tab.press(key) }
  expect text_of(tab, ".gate [aria-pressed=true], output") == "Half ahead | 20° to port"
  for key in ["n", "m"] { tab.press(key) }
  expect text_of(tab, ".gate [aria-pressed=true], output") == "Neutral | Midships"
}

test "she goes ahead and turns to starboard when the controls are clicked that way" {
  tab = take_helm("First landing")
  tab.click("Half ahead")
  tab.type("Wheel", "3")
  wait(6s)
  expect drawn_boat(tab).x > -22.0 and drawn_boat(tab).degrees > 10.0
  expect tab.attribute(css(".rudder"), "transform") == "translate(-4.8 0) rotate(-30)"
}

test "a pause stops the clock but takes orders, and triple speed triples it" {
  tab = take_helm("First landing")
  wait(2.5s)
  tab.press("p")
  stopped = drawn_boat(tab)
  tab.click("Slow astern")
  wait(10s)
  expect drawn_boat(tab) == stopped and text_of(tab, ".time") == "0:02"
  expect text_of(tab, ".gate [aria-pressed=true]") == "Slow astern"

  tab.click("3× speed")
  tab.click("Pause")
  wait(2.25s)
  expect text_of(tab, ".time") == "0:09"
}

test "starting over puts everything back" {
  tab = take_helm("First landing")
  start = drawn_boat(tab)
  tab.click("Full ahead")
  wait(3s)
  tab.click("Start over")
  expect drawn_boat(tab) == start
  expect text_of(tab, ".time, .gate [aria-pressed=true]") == "0:00 | Neutral"
}

test "reading the help pauses the boat, and its keys don't reach the helm" {
  tab = take_helm("First landing")
  tab.click("Help")
  expect tab.is_visible("Wheel to port")
  tab.press("up")
  wait(5s)
  tab.click("Close")
  expect text_of(tab, ".time, .gate [aria-pressed=true]") == "0:00 | Neutral"
}

test "random clicks and keys break nothing" {
  set_time_limit(120s)
  tab = take_helm("Blown on")
  tab.run_random_steps(60)
}

test "random clicks and keys break nothing in Your day" {
  set_time_limit(120s)
  tab = open_lesson("Your day")
  tab.run_random_steps(40)
}

test "every screen fits a phone" {
  set_time_limit(120s)
  tab = open_lesson("Home from France")
  tab.resize(360, 740)
  for button in ["Take the helm", "Stop and debrief", "Help"] {
    expect not tab.overflows_horizontally(css("html"))
    tab.click(button)
  }
}

test "the briefing's diagram has the lesson's side toward the quay" {
  (title, side) = each(("First landing", "port side"), ("Ferry glide", "starboard side"))
  tab = open_lesson(title)
  expect tab.attribute(css("text", text: side), "y") == "-0.65"
}
