// Ways to open the page, work its controls and read it back.
import test_tabs { BoundingBox, BrowserTab, css, open_blank_tab, open_tab, wait }
import ./rules/day_text
import ./rules/world { Order }
import ./samples { tape_of }
import ./words/briefings
import ./words/days
import ./words/names

// Four frames a second is ten ticks to a frame, which keeps long tests quick.
pub fn open_lesson(title: Str) -> BrowserTab {
  tab = open_tab("/")
  tab.set_frame_rate(4)
  choose_lesson(tab, title)
  tab
}

pub fn take_helm(title: Str) -> BrowserTab {
  tab = open_lesson(title)
  tab.click("Take the helm")
  tab
}

// `name` is the day as it's written in a link.
pub fn open_day(name: Str) -> BrowserTab {
  tab = open_lesson("Your day")
  set_day(tab, name)
  tab
}

pub fn set_day(tab: BrowserTab, name: Str) {
  day = day_text.parse(name) else panic("the day was refused")
  tab.click(days.side(day.side))
  tab.type("Wind", "{day.wind?.knots else 0}")
  if day.wind is some(wind) {
    tab.click(wind.from.label)
    if tab.is_checked("Gusting") != wind.is_gusting { tab.click("Gusting") }
  }

  tab.type("Current", "{day.current?.tenths else 0}")
  if day.current is some(current) { tab.click("To {current.to.name}") }
  tab.type("Gap", "{day.gap else 31}")
}

// The side, the wind, the current and the gap, as the briefing's controls show them.
pub fn settings(tab: BrowserTab) -> Text {
  text_of(tab, ".dials section:first-child [aria-pressed=true], .reading")
}

// `run` is the part of a shared link after its "#".
pub fn open_run(run: Str) -> BrowserTab {
  tab = open_tab("/#{run}")
  tab.set_frame_rate(4)
  tab
}

// With no `run`, it opens at the first lesson's briefing.
pub fn open_phone(width: Int, height: Int, run: Str = "") -> BrowserTab {
  tab = open_blank_tab()
  tab.add_touch_screen()
  tab.resize(width, height)
  tab.set_frame_rate(4)
  tab.visit("/#{run}")
  tab
}

pub fn sail_at_helm(run: Str, seconds: Size) -> BrowserTab {
  tab = match tape_of(run).exercise {
    :lesson(lesson) => open_lesson(briefings.of(lesson).title)
    :day(day, _) => open_day(day_text.write(day))
  }

  tab.click("Take the helm")
  follow_link(tab, run, seconds)
  tab
}

// Gives a link's orders by the controls, each in its own tick.
pub fn follow_link(tab: BrowserTab, run: Str, seconds: Size) {
  tape = tape_of(run).up_to(seconds * 40)
  for entry in tape.entries {
    wait_ticks(tab, entry.wait)
    give(tab, entry.order)
  }

  wait_ticks(tab, tape.last_wait)
}

fn wait_ticks(tab: BrowserTab, ticks: Size) {
  tab.set_frame_rate(40)
  wait(25ms * (ticks % 10))
  tab.set_frame_rate(4)
  wait(250ms * (ticks / 10))
}

fn give(tab: BrowserTab, order: Order) {
  match order {
    :throttle(notch) => tab.click(css(".gate button", text: names.throttle(notch)))
    :wheel(notch) => tab.type("Wheel", "{notch}")
    :fenders(none) => tab.click("Stowed")
    :fenders(some(side)) => tab.click(if side == :port { "Port" } else { "Starboard" })
    :line(line, :let_go) => tab.click("Let go: {line.label}")
    :line(line, _) => tab.press("{Int(line) + 1}")
  }
}

pub fn choose_lesson(tab: BrowserTab, title: Str) { tab.click(css("nav span", text: title)) }
pub fn choose_moment(tab: BrowserTab, title: Str) { tab.click(css(".freezes strong", text: title)) }

pub fn text_of(tab: BrowserTab, selector: Str) -> Text { tab.texts(css(selector)).join(" | ") }

// All the numbers in an attribute, such as a transform or a path.
pub fn numbers_in(tab: BrowserTab, selector: Str, attribute: Str) -> List<F64> {
  text = tab.attribute(css(selector), attribute) else panic("the attribute is missing")
  spaced = text.bytes.map(byte => if byte is '0'..='9' | '.' | '-' { byte } else { ' ' })
  spaced.utf8_lossy().words().list().filter_map(word => word.to_float())
}

pub fn window_of(width: Int, height: Int) -> BoundingBox {
  BoundingBox { x: 0.0, y: 0.0, width: F64(width), height: F64(height) }
}

// This allows half a pixel, since the browser rounds.
pub fn is_within(inner: BoundingBox, outer: BoundingBox) -> Bool {
  inner.x >= outer.x - 0.5
    and inner.x + inner.width <= outer.x + outer.width + 0.5
    and inner.y >= outer.y - 0.5
    and inner.y + inner.height <= outer.y + outer.height + 0.5
}

pub data Drawn { x: F64, y: F64, degrees: F64 }

pub fn drawn_boat(tab: BrowserTab) -> Drawn {
  [x, y, degrees] = numbers_in(tab, ".escort", "transform") else panic("an unexpected transform")
  Drawn { x, y, degrees }
}

// Sails the first lesson by the keys, much as its briefing says to, until both lines are fast.
pub fn make_first_landing(tab: BrowserTab) {
  for (keys, then) in [("f up", 19.5s), ("n", 9.5s), ("down", 7s), ("n 1 4", 7s), ("1 4", 0s)] {
    for key in keys.words() { tab.press(key) }
    wait(then)
  }
}

// Runs through the first lesson's berth at half ahead with no fenders, and opens the debrief.
pub fn crash_and_debrief() -> BrowserTab {
  tab = take_helm("First landing")
  tab.click("Half ahead")
  wait(24s)
  tab.click("Stop and debrief")
  tab
}

// What the skipper says of one moment of a run.
pub fn advice_on(title: Str, run: Str) -> Text {
  tab = open_run(run)
  choose_moment(tab, title)
  text_of(tab, ".skipper")
}
