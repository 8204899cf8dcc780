import test_tabs { BrowserTab, css }
import ../helpers { choose_moment, is_within, open_phone, take_helm, text_of }

with test_tabs

const current = "nav [aria-current] > span"

fn check_in_sight(tab: BrowserTab, title: Str) {
  expect text_of(tab, current) == title
  name = tab.bounding_box(css(current))
  expect is_within(name, tab.bounding_box(css("nav")))
  expect name.y >= 0.0 and not name.overlaps(tab.bounding_box(css(".stage")))
}

test "on a phone, a link to the fifth lesson shows its name" {
  set_time_limit(120s)
  tab = open_phone(390, 800, run: "blown_off.0p0e0i880d0k1400")
  check_in_sight(tab, "Spring her in")
  choose_moment(tab, "Crashed into the quay")
  check_in_sight(tab, "Spring her in")
}

test "every lesson's name is in sight after its link, and after the phone is turned" {
  set_time_limit(120s)
  tab = open_phone(390, 800)
  for lesson in Lesson.all.reversed() {
    tab.visit("/#{lesson.name}.0")
    for (width, height) in [(390, 800), (800, 390), (320, 640)] {
      tab.resize(width, height)
      check_in_sight(tab, briefings.of(lesson).title)
    }
  }
}

test "Your day is in sight after a day's link, and a wide screen has room for all seven names" {
  set_time_limit(120s)
  tab = open_phone(390, 800, run: "day-port-calm-slack-open.0")
  for (width, height) in [(390, 700), (800, 390), (1180, 820), (1250, 800)] {
    tab.resize(width, height)
    check_in_sight(tab, "Your day")
    expect width < 1000 or not tab.overflows_horizontally(css("nav"))
  }
}

test "each new screen brings the name back, if the lessons were scrolled away from it" {
  set_time_limit(120s)
  tab = open_phone(390, 800)
  for button in ["Take the helm", "Stop and debrief", "Watch the skipper"] {
    scroll_to_last_lesson(tab)
    tab.click(button)
    check_in_sight(tab, "First landing")
  }

  for run in ["0e40", "0f40"] {
    scroll_to_last_lesson(tab)
    tab.visit("/#first_landing.{run}")
    check_in_sight(tab, "First landing")
  }
}

fn scroll_to_last_lesson(tab: BrowserTab) {
  tab.scroll_by(css("nav"), 600.0, 0.0)
  expect tab.bounding_box(css(current)).x < 0.0
}

test "the name stays in sight when the debrief scrolls down to a moment" {
  set_time_limit(120s)
  tab = open_phone(390, 664, run: "first_landing.0p0e1000d280b920")
  choose_moment(tab, "Stopped here")
  expect tab.bounding_box(css(".app")).y < -100.0
  check_in_sight(tab, "First landing")
  expect not tab.bounding_box(css("header")).overlaps(tab.bounding_box(css(".chart")))
}

// A title that's out of sight is a single pixel, which is kept for a screen reader.
fn shows_title(tab: BrowserTab, width: Int, height: Int) -> Bool {
  tab.resize(width, height)
  tab.bounding_box(css("h1")).width > 1.0
}

test "the title gives up its row in a short window, and in a narrow one at the helm" {
  set_time_limit(120s)
  tab = take_helm("First landing")
  expect not shows_title(tab, 767, 800) and not shows_title(tab, 1280, 479)
  expect shows_title(tab, 768, 800) and shows_title(tab, 1280, 480)

  tab.click("Stop and debrief")
  expect shows_title(tab, 767, 800) and shows_title(tab, 1280, 480)
  expect not shows_title(tab, 1280, 479)
}
