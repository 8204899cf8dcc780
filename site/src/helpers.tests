import test_tabs { BoundingBox, BrowserTab, css, open_tab, wait }

// Four frames a second is ten ticks to a frame, which keeps long tests quick.
pub fn open_lesson(title: Str) -> BrowserTab {
  tab = open_tab("/")
  tab.set_frame_rate(4)
  tab.click(css("nav span", text: title))
  tab
}

pub fn take_helm(title: Str) -> BrowserTab {
  tab = open_lesson(title)
  tab.click("Take the helm")
  tab
}

// `run` is the part of a shared link after its "#".
pub fn open_run(run: Str) -> BrowserTab {
  tab = open_tab("/#{run}")
  tab.set_frame_rate(4)
  tab
}

pub fn choose_moment(tab: BrowserTab, title: Str) { tab.click(css(".freezes strong", text: title)) }

pub fn text_of(tab: BrowserTab, selector: Str) -> Text { tab.texts(css(selector)).join(" | ") }

// All the numbers in an attribute, such as a transform or a path.
pub fn numbers_in(tab: BrowserTab, selector: Str, attribute: Str) -> List<F64> {
  text = tab.attribute(css(selector), attribute) else panic("the attribute is missing")
  spaced = text.bytes.map(byte => if byte is '0'..='9' | '.' | '-' { byte } else { ' ' })
  spaced.utf8_lossy().words().list().filter_map(word => word.to_float())
}

// This allows half a pixel, since the browser rounds.
pub fn is_within(inner: BoundingBox, outer: BoundingBox) -> Bool {
  inner.x >= outer.x - 0.5
    and inner.x + inner.width <= outer.x + outer.width + 0.5
    and inner.y >= outer.y - 0.5
    and inner.y + inner.height <= outer.y + outer.height + 0.5
}

pub data Drawn { x: F64, y: F64, degrees: F64 }

pub fn drawn_boat(tab: BrowserTab) -> Drawn {
  [x, y, degrees] = numbers_in(tab, ".escort", "transform") else panic("an unexpected transform")
  Drawn { x, y, degrees }
}

// Sails the first lesson by the keys, much as its briefing says to, until both lines are fast.
pub fn make_first_landing(tab: BrowserTab) {
  for (keys, then) in [("f up", 19.5s), ("n", 9.5s), ("down", 7s), ("n 1 4", 7s), ("1 4", 0s)] {
    for key in keys.words() { tab.press(key) }
    wait(then)
  }
}

// Runs through the first lesson's berth at half ahead with no fenders, and opens the debrief.
pub fn crash_and_debrief() -> BrowserTab {
  tab = take_helm("First landing")
  tab.click("Half ahead")
  wait(24s)
  tab.click("Stop and debrief")
  tab
}
