import test_tabs { css, wait }
import ../helpers {
  choose_lesson, choose_moment, follow_link, open_day, open_run, sail_at_helm, settings, take_helm,
  text_of,
}

with test_tabs

const way_home = "homecoming.0q0e0l1000k0d460c0v120w0i0e780r0z0D400s0A0E120k0d200"

test "the skipper's orders moor her in Home from France, in every attempt" {
  tab = sail_at_helm(way_home, 80)
  verdict = ".score .won, .freezes li:last-child button"
  expect text_of(tab, verdict) == "★★★ | 1:17 All fast"
  tab.click("Try again")
  follow_link(tab, way_home, 80)
  expect text_of(tab, verdict) == "★★★ | 1:17 All fast"
}

test "mooring her in the sixth lesson leads on to Your day, as it was left" {
  tab = open_day("day-starboard-SE7g-W3-22")
  choose_lesson(tab, "Home from France")
  tab.click("Take the helm")
  follow_link(tab, way_home, 80)
  expect text_of(tab, ".actions .primary") == "On to Your day" and not tab.is_visible("Next lesson")

  tab.click("Watch the skipper")
  choose_moment(tab, "All fast")
  expect text_of(tab, ".actions button") == "Take the helm | Back to your debrief"

  tab.click("Back to your debrief")
  tab.click("On to Your day")
  expect text_of(tab, "nav [aria-current] > span, h2") == "Your day | Your day"
  expect settings(tab) == "Starboard | 7 kn from SE, gusting | 0.3 kn to W | 22 m gap"
}

test "the sixth lesson doesn't lead on if it's stopped unmoored, or if a friend moored her" {
  tab = take_helm("Home from France")
  wait(5s)
  tab.click("Stop and debrief")
  expect text_of(tab, ".actions button")
    == "Try again | Retake last 10 s | Watch the skipper | Copy link"
  expect text_of(open_run(way_home), ".score .won, .actions button")
    == "★★★ | Take the helm | Watch the skipper"
}

test "another lesson leads to the next, and Your day leads nowhere" {
  (name, first) = each(("first_landing", "Next lesson"), ("day-port-calm-slack-open", "Try again"))
  tab = sail_at_helm("{name}.0p0e780d380c280d0r0D260s0E600", 55)
  expect text_of(tab, ".score .won, .actions .primary") == "★★★ | {first}"
  expect not tab.is_visible("On to Your day")
}
