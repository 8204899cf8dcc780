import test_tabs { BrowserTab, css, open_blank_tab }
import ../helpers { choose_moment, is_within, text_of }

with test_tabs

const current = "nav [aria-current] > span"

fn open_phone() -> BrowserTab {
  tab = open_blank_tab()
  tab.add_touch_screen()
  tab.resize(390, 800)
  tab.set_frame_rate(4)
  tab
}

fn check_in_sight(tab: BrowserTab, title: Str) {
  expect text_of(tab, current) == title
  name = tab.bounding_box(css(current))
  expect is_within(name, tab.bounding_box(css("nav")))
  expect name.y >= 0.0 and not name.overlaps(tab.bounding_box(css(".stage")))
}

test "on a phone, a link to the fifth lesson shows its name" {
  set_time_limit(120s)
  tab = open_phone()
  tab.visit("/#blown_off.0p0e0i880d0k1400")
  check_in_sight(tab, "Spring her in")
  choose_moment(tab, "Crashed into the quay")
  check_in_sight(tab, "Spring her in")
}
