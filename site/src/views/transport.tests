import test_tabs { css, open_tab, wait }
import ../helpers {
  choose_moment, crash_and_debrief, drawn_boat, numbers_in, open_lesson, open_run, take_helm,
  text_of,
}

with test_tabs

const chosen = ".freezes [aria-pressed=true] strong"

test "the replay freezes by itself at each thing that went wrong, and then starts again" {
  tab = crash_and_debrief()
  tab.type("Time in the replay", "700")
  expect text_of(tab, ".time") == "0:17" and text_of(tab, chosen) == ""
  for title in ["Missed approach", "Crashed into the quay", "Scraped the quay", "Stopped here"] {
    tab.click("Play")
    wait(5s)
    expect text_of(tab, chosen) == title
  }

  tab.press("p")
  expect text_of(tab, ".time") == "0:00" and tab.is_visible("Freeze")
}

test "the replay puts her just where she was, whatever the frame rate and the pauses were" {
  tab = take_helm("Home from France")
  for (key, rate) in [
    ("up", 60), ("right", 7), ("p", 4), ("down", 4), ("p", 23), ("t", 4), ("p", 4),
  ] {
    tab.set_frame_rate(rate)
    tab.press(key)
    wait(1.3s)
  }

  sailed = drawn_boat(tab)
  tab.click("Stop and debrief")
  expect drawn_boat(tab) == sailed
  tab.press("left")
  expect drawn_boat(tab) != sailed
  for _ in 0..2 { tab.press("right") }
  expect drawn_boat(tab) == sailed
}

test "the skipper talks through a run, and then hands over a fresh boat" {
  tab = open_lesson("Spring her in")
  start = drawn_boat(tab)
  tab.click("Watch the skipper")
  tab.click("3× speed")
  wait(15s)
  expect text_of(tab, ".skipper").starts_with("Spring fast.")
  expect text_of(tab, ".settings") == "Slow ahead · 30° to starboard"
  expect tab.count(css(".rope.bow_spring.fast.taut")) == 1
  wait(10s)
  expect text_of(tab, chosen) == "All fast" and not tab.is_visible("Next lesson")
  tab.click("Take the helm")
  expect drawn_boat(tab) == start
}

test "an attempt with no length can be played" {
  tab = take_helm("First landing")
  tab.click("Stop and debrief")
  tab.click("Play")
  wait(1s)
  expect text_of(tab, chosen) == "Stopped here"
}

test "the whole track runs from her start to where she stopped, and is all in sight" {
  tab = crash_and_debrief()
  choose_moment(tab, "Stopped here")
  track = numbers_in(tab, ".track", "points")
  expect track.starts_with([-27.0, 12.0]) and track[track.size - 2].is_near(drawn_boat(tab).x, 1.0)
  expect numbers_in(tab, ".chart", "viewBox")[0] > -27.0
  tab.click("Whole track")
  expect numbers_in(tab, ".chart", "viewBox")[0].is_near(-35.0, 0.001)
}

test "a pin stands at its moment's share of the run" {
  tab = open_tab("/#first_landing.0f1000")

  // At half ahead she's closest to the berth at tick 780.
  expect numbers_in(tab, ".pins span:first-child", "style") == [78.0]
}

test "the replay freezes at both of two lines that fall short together" {
  tab = open_run("first_landing.0r0D80")
  wait(2s)
  expect text_of(tab, chosen) == "Bow line fell short"
  tab.click("Play")
  wait(2s)
  expect text_of(tab, chosen) == "Stern line fell short"
}

test "a crash in the very last tick doesn't hide the ending" {
  tab = open_run("ferry_glide.0q0e920m320k0d271k80f0n920")
  tab.click(css(".freezes li:nth-last-child(2) button"))
  expect text_of(tab, chosen) == "Crashed into Puffin"
  tab.click("Play")
  expect text_of(tab, chosen) == "Stopped here"
}

test "however closely they fall, Play stops at each thing that went wrong, in the list's order" {
  set_time_limit(120s)
  gaps = (each(0..3), each(0..3), each(0..3), each(0..3))

  // Each line is thrown from too far off, and the run ends at or just after the last one's fall.
  tab = open_run("first_landing.0r{gaps.0}v{gaps.1}z{gaps.2}D{40 + gaps.3}")
  for title in [
    "Bow line fell short", "Bow spring fell short", "Stern spring fell short",
    "Stern line fell short", "Stopped here",
  ] {
    wait(2s)
    expect text_of(tab, chosen) == title
    tab.click("Play")
  }

  expect text_of(tab, ".time") == "0:00"
}

// A later pin is drawn over an earlier one.
test "no pin is hidden by that of a milder moment" {
  tab = open_run(
    each(
      "homecoming.0q0e0l1000k0d349c0v374w0i0e780r0z0D400s0A0E120k0d275",
      "first_landing.0p0e1000d280b920",
      "first_landing.0p0e767d376c268d0r0a0D251s0E1200",
    )
  )
  expect tab.count(css(".pins span")) == tab.count(css(".freezes li"))
  expect tab.count(css(".pins :is(.slip, .damage) ~ .fine, .pins .damage ~ .slip")) == 0
}
