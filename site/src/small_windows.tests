// A test's click reaches a button wherever it is, so these scroll as a person would, and look.
import test_tabs { BoundingBox, BrowserTab, css, wait }
import ./helpers { is_within, open_phone, text_of, window_of }
import ./samples { wordiest_day }

with test_tabs

// Turns the wheel over `area` until the match at `index` has come up into `room`, and returns where
// that leaves it.
fn scroll_up_into(
  tab: BrowserTab,
  room: BoundingBox,
  area: Str,
  parts: Str,
  index: Int,
) -> BoundingBox {
  part = tab.bounding_boxes(css(parts))[index]
  hidden = part.y + part.height - (room.y + room.height)
  if hidden <= 0.0 { return part }

  // A turn of the wheel can stop a pixel short.
  tab.scroll_by(css(area), 0.0, hidden.ceil() + 1.0)
  tab.bounding_boxes(css(parts))[index]
}

fn check_is_uncovered(tab: BrowserTab, part: BoundingBox, window: BoundingBox, covers: Str) {
  expect [part].filter(it => not is_within(it, window)) == []
  expect tab.bounding_boxes(css(covers)).filter(cover => cover.overlaps(part)) == []
}

// The panel and the stage each scroll by themselves when they're side by side.
fn scroller_of(tab: BrowserTab, area: Text) -> Text {
  if tab.bounding_box(css(".panel")).x > 0.0 { area } else { "html" }
}

fn check_panel_can_be_reached(tab: BrowserTab, window: BoundingBox, parts: Str) {
  panel = scroller_of(tab, ".panel")
  tab.scroll_by(css(panel), 0.0, -9999.0)
  for index in 0..tab.bounding_boxes(css(parts)).size {
    part = scroll_up_into(tab, window, panel, parts, index)
    check_is_uncovered(tab, part, window, "header, .stage")
  }
}

// The moments have a list that scrolls by itself, inside the panel.
fn check_debrief_can_be_reached(tab: BrowserTab, window: BoundingBox) {
  panel = scroller_of(tab, ".panel")
  tab.scroll_by(css(".freezes"), 0.0, -9999.0)
  check_panel_can_be_reached(tab, window, ".score, .actions button")
  for index in 0..tab.count(css(".freezes button")) {
    list = tab.bounding_box(css(".freezes"))
    _ = scroll_up_into(tab, list, ".freezes", ".freezes button", index)
    moment = scroll_up_into(tab, window, panel, ".freezes button", index)
    expect is_within(moment, tab.bounding_box(css(".freezes")))
    check_is_uncovered(tab, moment, window, "header, .stage")
  }

  check_panel_can_be_reached(tab, window, ".forces tr")
}

test "on a small phone on its side, scrolling shows all of the debrief, and its buttons work" {
  set_time_limit(120s)
  (width, height) = each((592, 280), (546, 263), (568, 320), (320, 240))
  tab = open_phone(width, height)
  tab.click("Take the helm")
  wait(5s)
  tab.click("Stop and debrief")
  expect text_of(tab, ".actions button, .freezes strong")
    == "Try again | Retake last 10 s | Watch the skipper | Copy link | Stopped here"
  check_debrief_can_be_reached(tab, window_of(width, height))

  tab.tap("Copy link")
  expect tab.copied()?.ends_with("#first_landing.200") == true
  for button in ["Retake last 10 s", "Stop and debrief", "Try again"] { tab.tap(button) }
  expect tab.is_visible("Start over")
}

fn check_boat_is_in_sight(tab: BrowserTab, window: BoundingBox) {
  boat = tab.bounding_box(css(".escort"))
  expect is_within(boat, tab.bounding_box(css(".chart")))
  check_is_uncovered(tab, boat, window, "header")
}

test "on a small phone on its side, the boat is in sight when a replay first freezes" {
  set_time_limit(120s)
  tab = open_phone(592, 280, run: "first_landing.0p0e1000d280b920")
  wait(38s)
  expect text_of(tab, ".freezes [aria-pressed=true] strong") == "Bumped the quay"
  check_boat_is_in_sight(tab, window_of(592, 280))
}

// These are the least that's allowed, and each side of the sizes at which the layout changes.
const widths = [320, 639, 640, 767, 768, 1120]
const heights = [240, 280, 479, 480]

fn check_stage_can_be_reached(tab: BrowserTab, window: BoundingBox) {
  stage = scroller_of(tab, ".stage")
  tab.scroll_by(css(stage), 0.0, -9999.0)
  expect tab.bounding_box(css(".chart")).height >= 72.0
  sea = tab.bounding_box(css(".sea"))
  expect tab.bounding_boxes(css(".sea button")).all(button => is_within(button, sea))

  parts = ".stage :is(button, input, .skipper)"
  for index in 0..tab.bounding_boxes(css(parts)).size {
    check_is_uncovered(tab, scroll_up_into(tab, window, stage, parts, index), window, "header")
  }
}

test "in any window, scrolling shows each of the debrief's buttons, moments and rows" {
  set_time_limit(120s)
  width = each(widths)
  tab = open_phone(width, 800, run: "day-starboard-NW16g-W15-open.g3330359800.0e0l0m1800")
  tab.click(css(".freezes li:last-child button"))
  for height in heights {
    tab.resize(width, height)
    check_stage_can_be_reached(tab, window_of(width, height))
    check_debrief_can_be_reached(tab, window_of(width, height))
  }
}

test "in any window, scrolling shows each button of a briefing and of the helm" {
  set_time_limit(120s)
  width = each(widths)
  tab = open_phone(width, 800, run: wordiest_day)
  for button in ["Change the day", "Take the helm"] {
    tab.click(button)
    if button == "Take the helm" { tab.click("Pause") }
    for height in heights {
      tab.resize(width, height)
      if button == "Take the helm" { check_stage_can_be_reached(tab, window_of(width, height)) }
      check_panel_can_be_reached(tab, window_of(width, height), ".panel :is(button, input)")
    }
  }
}

test "in any window, a replay leaves the chart where it was" {
  set_time_limit(120s)
  width = each(widths)
  tab = open_phone(width, 800)
  for index, height in heights {
    tab.resize(width, height)

    // It freezes on a short throw after a second. Each link differs, so that it opens afresh.
    tab.visit("/#first_landing.0r{80 + index}")
    wait(2s)
    expect text_of(tab, ".freezes [aria-pressed=true] strong") == "Bow line fell short"
    check_is_uncovered(tab, tab.bounding_box(css(".chart")), window_of(width, height), "header")
  }
}
