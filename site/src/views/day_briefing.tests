import test_tabs { BrowserTab, css, wait }
import ../helpers {
  Drawn, choose_lesson, drawn_boat, follow_link, is_within, numbers_in, open_day, open_lesson,
  open_phone, set_day, settings, text_of, window_of,
}
import ../samples { same_in_steady_wind, wordiest_day }

with test_tabs

test "Your day comes after the sixth lesson, begins calm, and has no skipper's run" {
  tab = open_lesson("Home from France")
  expect tab.is_visible("Watch the skipper") and numbers_in(tab, ".track", "points") != []
  expect tab.texts(css("nav button > span"))[5..] == ["Home from France", "Your day"]

  choose_lesson(tab, "Your day")
  expect text_of(tab, "nav [aria-current] > span, h2") == "Your day | Your day"
  expect settings(tab) == "Port | Calm | Slack | Open quay"
  expect not tab.is_visible("Watch the skipper") and numbers_in(tab, ".track", "points") == []
  expect tab.count(css(".ghost-hull, .legend")) == 0
}

test "the chart and the instruments follow each change" {
  tab = open_lesson("Your day")
  expect drawn_boat(tab) == Drawn { x: -27.0, y: 12.0, degrees: -19.0 }
  expect tab.count(css("#breeze, .chart .name")) == 0

  tab.click("Starboard")
  expect drawn_boat(tab) == Drawn { x: 27.0, y: 12.0, degrees: -170.0 }
  tab.type("Wind", "15")
  tab.click("SW")
  expect text_of(tab, ".instruments dd") == "0:00 | 1.2 kn | 15 kn from SW | Slack"
  expect numbers_in(tab, "#breeze", "patternTransform")[2] == -45.0
  tab.click("To west")
  tab.type("Current", "15")
  expect text_of(tab, ".instruments dd") == "0:00 | 1.2 kn | 15 kn from SW | 1.5 kn to W"

  // A name is painted 2.9 m aft of its boat's middle.
  for (gap, x) in [(16, "15.9"), (30, "22.9")] {
    tab.type("Gap", "{gap}")
    expect text_of(tab, ".chart .name") == "Kittiwake | Puffin"
    expect tab.attribute(css(".name", text: "Puffin"), "x") == x
  }

  tab.click("Gusting")
  expect settings(tab) == "Starboard | 15 kn from SW, gusting | 1.5 kn to W | 30 m gap"
}

test "the briefing lists the lines, and says what the weather will do" {
  (off, on) = ("She'll be blown off the quay.", "She'll be blown on to the quay.")
  astern = "The current is from astern, so she'll be hard to stop."
  tab = open_lesson("Your day")
  for (name, springs, said) in [
    ("port-S10-slack", "", on),
    ("port-NW10-slack", "bow spring, ", off),
    ("port-NE10-slack", "bow spring, stern spring, ", off),
    ("starboard-SW10-slack", "stern spring, ", on),
    ("starboard-calm-E5", "stern spring, ", ""),
    ("port-E10-E5", "bow spring, stern spring, ", "{astern} Starboard side to is easier."),
    ("starboard-N1-W1", "bow spring, ", "{off} | {astern} Port side to is easier."),
  ] {
    set_day(tab, "day-{name}-open")
    expect text_of(tab, ".goal strong") == "bow line, {springs}stern line"
    expect text_of(tab, ".outlook p") == said
  }
}

test "only the briefing of a gusting day says that the gusts are different in every attempt" {
  (off, fresh) = ("She'll be blown off the quay.", "The gusts are different in every attempt.")
  tab = open_day("day-starboard-NW16g-slack-open")
  expect text_of(tab, ".instruments dd") == "0:00 | 1.2 kn | 16 kn from NW | Slack"
  expect text_of(tab, ".outlook p") == "{off} | {fresh}" and tab.is_visible(fresh)
  for number in 1..=6 {
    tab.click(css("nav button:nth-child({number})"))
    expect not tab.is_visible(fresh)
  }

  choose_lesson(tab, "Your day")
  tab.click("Gusting")
  expect text_of(tab, ".outlook p") == off
  tab.click("Gusting")
  tab.type("Wind", "0")
  expect tab.is_checked("Gusting") and text_of(tab, ".outlook p") == ""
}

test "a direction that's chosen in a calm is kept for when the wind gets up" {
  tab = open_lesson("Your day")
  for control in ["NE", "Gusting", "To west"] { tab.click(control) }
  expect settings(tab) == "Port | Calm | Slack | Open quay"
  expect text_of(tab, ".goal strong, .outlook p") == "bow line, stern line"
  for slider in ["Wind", "Current"] { tab.type(slider, "3") }
  expect settings(tab) == "Port | 3 kn from NE, gusting | 0.3 kn to W | Open quay"
}

test "a lesson has its own weather, and Your day is as it was left" {
  tab = open_day("day-starboard-SE7-W3-22")
  choose_lesson(tab, "First landing")
  tab.click("Take the helm")
  wait(1s)
  expect text_of(tab, ".instruments dd").ends_with("Calm | Slack")
  choose_lesson(tab, "Your day")
  expect settings(tab) == "Starboard | 7 kn from SE | 0.3 kn to W | 22 m gap"
}

test "the same orders on a steady day make the same contacts in every attempt" {
  tab = open_day("day-starboard-NW16-E8-20")
  for button in ["Take the helm", "Try again"] {
    tab.click(button)
    follow_link(tab, same_in_steady_wind, 60)
    expect tab.is_visible("Moments · 3 contacts") and text_of(tab, ".score .won") == "★"
    expect tab.texts(css(".freezes button"))[0] == "0:32 Crashed into the quay stern, 1.3 kn"
  }
}

test "fifty surprises each differ from the last, are within their limits, and aren't listed" {
  tab = open_day("day-port-W20g-E15-16")
  for button in ["Take the helm", "Stop and debrief", "Change the day"] { tab.click(button) }
  expect tab.count(css(".caution")) == 1
  var shown: List<Text> = [settings(tab)]
  for _ in 0..50 {
    tab.click("Surprise me")
    expect settings(tab) != shown.last() and tab.count(css(".caution")) == 0
    expect (tab.value("Wind").to_int() else 99) <= 15
      and (tab.value("Current").to_int() else 99) <= 10
    shown.push(settings(tab))
  }

  expect ["Port", "Starboard"].all(side => shown[1..].any(day => day.starts_with(side)))
  expect text_of(tab, ".recent .conditions span")
    == "20 kn from W, gusting · 1.5 kn to E | Port side to · 16 m gap"
}

test "a day is set and sailed by the keyboard alone" {
  set_time_limit(120s)
  tab = open_lesson("Your day")
  tab.resize(1280, 800)
  tab.focus("Surprise me")
  for key in [
    "tab tab enter", "tab end left", "tab space", "tab tab space", "tab tab tab tab tab tab",
    "tab right right", "tab enter", "tab tab home right", "tab enter",
  ].join(" ").words() {
    tab.press(key)
  }

  tab.press("up")
  expect text_of(tab, ".gate [aria-pressed=true]") == "Slow ahead"
  tab.click("Stop and debrief")
  expect text_of(tab, ".conditions span")
    == "19 kn from NE, gusting · 0.2 kn to W | Starboard side to · 17 m gap"
}

// Sails a link's day, so that it's listed as a recent one, and opens its briefing.
fn sail_and_list(tab: BrowserTab) {
  for button in ["Take the helm", "Stop and debrief"] { tab.click(button) }
  expect not tab.overflows_horizontally(css("html"))
  tab.click("Change the day")
}

test "on a phone, each control comes into sight clear of the chart, going down or back up" {
  set_time_limit(120s)
  (width, height) = each((390, 700), (800, 390), (320, 640))
  tab = open_phone(width, height, run: wordiest_day)
  sail_and_list(tab)
  screen = window_of(width, height)
  expect not tab.overflows_horizontally(css("html"))
    and not tab.overflows_horizontally(css(".panel"))
  parts = tab.bounding_boxes(css(".panel :is(button, input, h2, h3, .reading)"))
  expect parts.filter(part => parts.count(other => other.overlaps(part)) > 1) == []

  tab.focus("Surprise me")
  for key in ["tab", "shift+tab"] {
    // There are sixteen controls for the settings, "Take the helm" and one recent day.
    for _ in 0..18 {
      tab.press(key)
      focused = tab.bounding_box(css(":focus"))
      expect is_within(focused, screen) and not focused.overlaps(tab.bounding_box(css(".stage")))
    }
  }

  expect tab.is_focused("Surprise me")
}

test "on a phone, changing a setting doesn't move its control" {
  set_time_limit(120s)
  tab = open_phone(390, 700, run: wordiest_day)
  sail_and_list(tab)
  tab.focus("Take the helm")
  tab.focus("Gap")
  before = tab.bounding_box("Gap")
  expect tab.bounding_box(css(".app")).y < 0.0
  tab.press("right")
  expect settings(tab).ends_with("17 m gap") and tab.bounding_box("Gap") == before
}
