import test_tabs { css, wait }
import ../helpers {
  choose_moment, crash_and_debrief, drawn_boat, make_first_landing, numbers_in, open_run, take_helm,
  text_of,
}

with test_tabs

test "a good landing ends by itself after five seconds, and leads to the next lesson" {
  tab = take_helm("First landing")
  make_first_landing(tab)
  wait(4s)
  expect text_of(tab, ".checklist .met") == "In the box | Lines 2/2 | Neutral | Still"
  wait(2s)
  expect text_of(tab, "h2, .score .won") == "★★★ | Sweetly done"
  expect text_of(tab, ".freezes [aria-pressed=true] strong") == "All fast"
  tab.click("Next lesson")
  expect text_of(tab, "h2") == "The awkward side"
}

test "with the lines fast but the engine in gear, the task stays open" {
  tab = take_helm("First landing")
  make_first_landing(tab)
  tab.click("Slow ahead")
  wait(30s)
  expect text_of(tab, ".checklist .met") == "In the box | Lines 2/2 | Still"
  expect text_of(tab, ".skipper") == "All fast. Put her in neutral."
  tab.click("Stop and debrief")
  expect text_of(tab, "h2") == "Not moored yet" and not tab.is_visible("Next lesson")
  choose_moment(tab, "Stopped here")
  expect text_of(tab, ".skipper") == "Still to do: go to neutral, lie still for five seconds."
}

test "the debrief opens frozen at the missed approach" {
  tab = crash_and_debrief()
  expect text_of(tab, ".freezes strong")
    == "Missed approach | Crashed into the quay | Scraped the quay | Stopped here"
  expect tab.is_visible("Moments · 2 contacts")
  wait(3s)
  expect text_of(tab, ".time, .settings") == "0:19 | Half ahead · Midships"
  expect drawn_boat(tab).x.abs() < 1.0
  expect text_of(tab, ".skipper").starts_with("She was still making 3.6 kn here")

  // 1600 N of thrust, and at 1.83 m/s there's 1510 N of drag from the water and 15 N from the air.
  expect text_of(tab, ".tag text") == "Engine 163 kg | Water drag 154 kg"
  expect text_of(tab, ".forces td")
    == "Engine | 163 kg | – | Water drag | 154 kg | – | Wind | 2 kg | –"
}

test "a crash is marked on the quay's face, with an arrow that pushes her off" {
  tab = crash_and_debrief()
  choose_moment(tab, "Crashed into the quay")

  // 3.6 knots at 19° to the quay is 1.2 knots toward it.
  expect text_of(tab, ".freezes [aria-pressed=true] small") == "bow, 1.2 kn"
  expect text_of(tab, ".skipper").contains("The fenders were stowed")
  expect numbers_in(tab, ".contact-mark", "cy")[0].abs() < 0.1

  // Friction of 0.3 leans it 16.7° back from straight out.
  arrow = numbers_in(tab, "[data-force='Bow impact']", "transform")
  expect arrow[1].abs() < 0.1 and arrow[2] == 106.7
  expect tab.texts(css(".forces td"))[2].ends_with("↻")
}

test "a friend's run is headed as shared, with the stars that it earned" {
  tab = open_run("first_landing.0e780d380c280d0r0D260s0E600")
  expect text_of(tab, "hgroup .eyebrow").starts_with("A shared run")
  expect text_of(tab, "h2, .score .won") == "★ | Moored, with damage"
}

test "the helm's keys do nothing in the debrief, and trying again starts afresh" {
  tab = crash_and_debrief()
  for key in ["up", "f", "1"] { tab.press(key) }
  tab.click("Try again")
  tab.click("Stop and debrief")
  expect text_of(tab, ".freezes strong") == "Stopped here"
  expect text_of(tab, ".time, .settings") == "0:00 | Neutral · Midships"
}

test "leaving the harbor opens the debrief" {
  tab = take_helm("Ferry glide")
  tab.click("Full ahead")
  wait(40s)
  expect text_of(tab, "h2, .freezes strong") == "Not moored yet | Left the harbor"
}

test "a retake hands her back ten seconds before the crash, and the crash can be avoided" {
  tab = crash_and_debrief()
  choose_moment(tab, "Crashed into the quay")
  tab.click("Retake last 10 s")
  wait(3s)
  expect text_of(tab, ".time, .gate [aria-pressed=true]") == "0:10 | Half ahead"
  tab.click("Full astern")
  tab.click("Go on")
  wait(4s)
  tab.click("Neutral")
  wait(8s)
  tab.click("Stop and debrief")
  expect tab.is_visible("Moments · 0 contacts")
}

test "a retake that changes nothing has the same contacts" {
  tab = crash_and_debrief()
  contacts = text_of(tab, ".freezes .damage")
  tab.click("Retake last 10 s")
  tab.click("Go on")
  wait(15s)
  tab.click("Stop and debrief")
  expect contacts != "" and text_of(tab, ".freezes .damage") == contacts
}

test "somebody who watches the skipper can go back to their own debrief" {
  tab = crash_and_debrief()
  moments = text_of(tab, ".freezes button")
  tab.click("Watch the skipper")
  wait(3s)
  tab.click("Back to your debrief")
  expect text_of(tab, ".freezes button") == moments
  tab.click("Retake last 10 s")
  expect text_of(tab, ".time, .gate [aria-pressed=true]") == "0:09 | Half ahead"
}

// Only taking the helm, or choosing a lesson, may put an end to a run.
test "after looking at any two things in the debrief, one's own run is still there" {
  set_time_limit(120s)
  tab = take_helm("First landing")
  tab.press("1")
  wait(2s)
  tab.click("Stop and debrief")
  moments = text_of(tab, ".freezes button")
  for _ in 0..2 {
    looks = tab.texts(css("main button:not(.plain)"))
      .filter(label => label is not ("Try again" | "Take the helm" | "Retake last 10 s"))
    tab.click(each(looks))
    wait(0.5s)
  }

  if tab.is_visible("Back to your debrief") { tab.click("Back to your debrief") }
  expect text_of(tab, ".freezes button") == moments and tab.is_visible("Copy link")
}

test "there's no going back from the skipper's run if nothing was sailed, or to a friend's run" {
  tab = open_run(each("", "first_landing.0e80"))
  tab.click("Watch the skipper")
  expect text_of(tab, ".actions button") == "Take the helm"
}
