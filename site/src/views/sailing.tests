import test_tabs { BrowserTab, css, wait }
import ../helpers {
  choose_lesson, follow_link, is_within, open_phone, sail_at_helm, take_helm, text_of, window_of,
}
import ../samples { wordiest_day }

with test_tabs

test "a boat that's too fast is told to go astern, and to go ahead once she's backing" {
  tab = take_helm("First landing")
  tab.click("Port")
  tab.click("Slow ahead")
  wait(22.25s)
  expect text_of(tab, ".time, .skipper") == "0:22 | That's too fast. Go astern to slow her."
  wait(3s)
  tab.click("Neutral")
  wait(7s)
  tab.click("Half astern")
  wait(12s)
  expect text_of(tab, ".time, .skipper") == "0:44 | That's too fast astern. Go ahead to slow her."
}

test "the skipper talks her through the end of a landing" {
  (seconds, said) = each(
    (25, "A green number is a bollard within a throw. Stop her at the berth, and pass a line."),
    (42, "Wait for her to lie still."),
    (44, "That's it. Hands off, and let her settle."),
  )
  tab = sail_at_helm("first_landing.0p0e800d400c200d0r0D280s0E800", Size(seconds))
  expect text_of(tab, ".time, .skipper") == "0:{seconds} | {said}"
}

test "outside the box with a line ashore, the skipper says how to bring her in" {
  (run, seconds, said) = each(
    (
      "first_landing.0p0e920d240c240d0r0D200",
      38,
      "0:38 | She's past the box. Ease any line that holds her there, and nudge astern.",
    ),
    (
      "blown_off.0p0e0j860k0d280c0v320w0n0e200",
      38,
      "0:38 | Steer away from the quay, and motor slow ahead against the spring.",
    ),
    (
      "blown_off.27p0e0j717m124k0d261c0v155m162n0e700r0D62n298",
      60,
      "1:00 | She's the wrong way round. Let go, and turn her.",
    ),
  )
  expect text_of(sail_at_helm(run, Size(seconds)), ".time, .skipper") == said
}

test "the skipper remarks on a kiss that turns into a bump" {
  tab = sail_at_helm("first_landing.0p0e761d202c388d0r0D228a234s0E107", 46)
  expect text_of(tab, ".time, .skipper")
    == "0:46 | Bumped the quay. We'll look at that in the debrief."
}

test "the skipper calls a ramming that stops her dead a crash" {
  tab = sail_at_helm("blown_off.0f380j300k328", 24)
  expect text_of(tab, ".time, .skipper")
    == "0:24 | Crashed into Gannet. We'll look at that in the debrief."
}

// At 1:05 she's at the back of the box, on her bow line.
const hanging_back = "ferry_glide.0q0e880m360k0d560h0e340k0d0r260s400D80E120e120d0z80A600"

test "at the back of the box, the skipper asks only for a line that will reach" {
  (seconds, more, said) = each(
    (65, 0s, "1:05 | Get the stern line ashore."),
    (74, 0s, "1:14 | The stern spring won't reach. Nudge ahead until its number is green."),
    (77, 0.5s, "1:17 | Get the stern spring ashore."),
  )
  tab = sail_at_helm(hanging_back, Size(seconds))
  wait(more)
  expect text_of(tab, ".time, .skipper") == said
}

test "somebody who does as he says at the back of the box moors her with no short throw" {
  tab = sail_at_helm(hanging_back, 90)
  expect text_of(tab, ".score .won, .freezes li:last-child button") == "★★ | 1:28 All fast"
  expect not text_of(tab, ".freezes strong").contains("fell short")
}

test "lines that are too slack aren't counted, and the skipper has them eased and hauled in" {
  tab = sail_at_helm("blown_on.0p0e0l120k420d900c160d280r0D41s0E1279", 79)
  expect text_of(tab, ".time, .checklist li:nth-child(2)") == "1:19 | Lines 0/2"
  expect text_of(tab, ".line-bow small, .line-stern small")
    == "Fast, too slack (3.4 m) | Fast, too slack (3.1 m)"
  expect text_of(tab, ".skipper") == "Ease the bow line. It's too slack to hold her."

  wait(1s)
  for line in ["Bow line", "Stern line"] { tab.click("Ease: {line}") }
  wait(1s)
  expect text_of(tab, ".time, .skipper") == "1:21 | Let the crew haul in the bow line."
  wait(4s)
  expect text_of(tab, ".skipper") == "Make the bow line fast."
  for line in ["Bow line", "Stern line"] { tab.click("Make fast: {line}") }
  expect text_of(tab, ".checklist li:nth-child(2)") == "Lines 2/2"
}

const controls = ".gate button, .steering :is(input, button), .fenders button, .panel li button"

fn check_helm_is_in_sight(tab: BrowserTab, width: Int, height: Int) {
  screen = window_of(width, height)
  expect tab.bounding_box(css(".app")).y == 0.0

  // Seven notches, the wheel and its button, three for the fenders, and two for each line.
  expect tab.count(css(controls)) == 20
  parts = tab.bounding_boxes(css(".chart, .skipper, .checklist, .tools button, {controls}"))
  expect parts.filter(part => not is_within(part, screen)) == []
  expect parts.filter(part => parts.count(other => other.overlaps(part)) > 1) == []
  expect is_within(tab.bounding_box(css(".escort")), tab.bounding_box(css(".chart")))
}

test "on a phone, the throttle, the wheel, the fenders and the lines are worked without scrolling" {
  set_time_limit(120s)
  (width, height) = each((390, 700), (800, 390))
  tab = open_phone(width, height)
  choose_lesson(tab, "Home from France")
  tab.click("Take the helm")
  for step in ["Starboard", "Slow ahead", "Wheel", "Pass: Stern line", "Neutral"] {
    check_helm_is_in_sight(tab, width, height)
    if step == "Wheel" { tab.type(step, "-2") } else { tab.tap(step) }
    wait(0.5s)
  }

  check_helm_is_in_sight(tab, width, height)
  expect text_of(tab, ".panel [aria-pressed=true], output, .line-stern small")
    == "Neutral | 20° to port | Starboard | Being coiled"
}

fn check_each_phone(tab: BrowserTab) {
  for (width, height) in [
    (390, 700), (360, 740), (430, 840), (800, 390), (667, 375), (740, 360), (932, 430),
  ] {
    tab.resize(width, height)
    check_helm_is_in_sight(tab, width, height)

    // Room mustn't be made by shrinking what a thumb has to hit, or by cutting off the words.
    expect tab.bounding_boxes(css(controls)).filter(it => min(it.width, it.height) < 28.0) == []
    expect not tab.overflows_horizontally(css("html"))
      and not tab.overflows_horizontally(css(".panel"))
  }
}

test "the helm stays in sight on any common phone, with the longest hint and rows, and in a pause" {
  set_time_limit(120s)
  tab = open_phone(390, 700)
  choose_lesson(tab, "Blown on")
  tab.click("Take the helm")
  follow_link(tab, "blown_on.0p0e0l120k420d900c160d280r0v0z0D41s400", 50)
  wait(0.75s)
  expect text_of(tab, ".line-bow small") == "Fast, too slack (1.1 m)"
  expect text_of(tab, ".skipper").starts_with("The crew haul her in")
  check_each_phone(tab)
  tab.click("Pause")
  check_each_phone(tab)
}

test "the helm stays in sight in Your day too, with the longest readings on the instruments" {
  set_time_limit(120s)
  tab = open_phone(390, 700, run: wordiest_day)
  for button in ["Change the day", "Take the helm"] { tab.click(button) }
  check_each_phone(tab)
  tab.click("Pause")
  check_each_phone(tab)
}
