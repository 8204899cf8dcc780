import test_tabs { css, wait }
import ../helpers { numbers_in, sail_at_helm, take_helm, text_of }

with test_tabs

test "fenders hang on the side that's chosen, and the skipper asks until it's the right one" {
  tab = take_helm("The awkward side")
  expect tab.count(css("ellipse.fender")) == 0
  tab.press("f")
  wait(3s)
  expect numbers_in(tab, "ellipse.fender:first-of-type", "cy")[0].is_near(-1.74, 0.001)
  expect text_of(tab, ".skipper") == "Hang the fenders on her starboard side."

  tab.click("Starboard")
  wait(3s)
  expect numbers_in(tab, "ellipse.fender:first-of-type", "cy")[0].is_near(1.74, 0.001)
  expect text_of(tab, ".skipper").starts_with("Work her toward the box")
  tab.click("Stowed")
  expect tab.count(css("ellipse.fender")) == 0
}

test "a line that's thrown too soon falls short, and can't be made fast however often it's tried" {
  tab = take_helm("First landing")

  // The cleat is at (-23.2, 10.2) and its bollard at (7.5, -0.7), which is 32.6 m away.
  expect text_of(tab, ".line-bow small") == "26 m out of range"
  for _ in 0..3 { tab.press("1") }
  expect text_of(tab, ".line-bow small") == "In the air"
  wait(2s)
  tab.press("1")
  expect text_of(tab, ".skipper") == "Bow line fell short. Coil it and try again."
  expect tab.is_disabled("Pass: Bow line") and tab.count(css(".rope")) == 0
  wait(4s)
  expect not tab.is_disabled("Pass: Bow line")
}

test "a line is passed, hauled taut, made fast and let go" {
  tab = take_helm("First landing")
  tab.click("Slow ahead")
  wait(13s)
  tab.click("Neutral")
  wait(12s)
  tab.click("Half astern")
  wait(3s)
  tab.click("Neutral")
  expect text_of(tab, ".line-stern small") == "Within a throw"
  expect text_of(tab, ".bollard-tag.in-range text") == "2 | 4"

  tab.click("Pass: Stern line")
  wait(3s)

  // The stern is already coming in, so the line takes about half of the crew's 15 kg.
  expect text_of(tab, ".line-stern small") == "In hand, pulling 8 kg"
  expect numbers_in(tab, ".rope.stern.taut .core", "d").ends_with([-7.5, -0.7])
  expect text_of(tab, ".checklist li").contains("Lines 0/2")

  tab.click("Make fast: Stern line")
  expect text_of(tab, ".checklist li").contains("Lines 1/2")
  tab.click("Let go: Stern line")
  expect text_of(tab, ".checklist li").contains("Lines 0/2") and tab.count(css(".rope")) == 0
}

test "the required lines are marked, and at the start only neutral is ticked off" {
  tab = take_helm("Spring her in")
  expect text_of(tab, "li strong, li em")
    == "Bow line | required | Bow spring | required | Stern spring | Stern line | required"
  expect text_of(tab, ".checklist .met") == "Neutral"
}

test "a line that isn't required may be as slack as it likes" {
  tab = sail_at_helm("blown_on.0p0e0l120k420d900c160d280v41w759r0D41s0E400", 74)
  expect text_of(tab, ".line-bow_spring small") == "Fast, 2.9 m slack"
  expect text_of(tab, ".checklist .met") == "In the box | Lines 2/2 | Neutral | Still"
}

test "a line in hand can be let go, and is coiled for four seconds" {
  tab = sail_at_helm("first_landing.0p0e780d380c280d0r80u80r120", 41)
  expect text_of(tab, ".line-bow small") == "Being coiled" and tab.count(css(".rope")) == 0
  wait(2s)
  expect text_of(tab, ".time, .line-bow small") == "0:43 | Within a throw"
}
