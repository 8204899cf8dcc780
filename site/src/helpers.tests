import test_tabs { BrowserTab, css, open_tab }

// Four frames a second is ten ticks to a frame, which keeps long tests quick.
pub fn open_lesson(title: Str) -> BrowserTab {
  tab = open_tab("/")
  tab.set_frame_rate(4)
  tab.click(css("nav span", text: title))
  tab
}

pub fn take_helm(title: Str) -> BrowserTab {
  tab = open_lesson(title)
  tab.click("Take the helm")
  tab
}

pub fn text_of(tab: BrowserTab, selector: Str) -> Text { tab.texts(css(selector)).join(" | ") }

// All the numbers in an attribute, such as a transform or a path.
pub fn numbers_in(tab: BrowserTab, selector: Str, attribute: Str) -> List<F64> {
  text = tab.attribute(css(selector), attribute) else panic("the attribute is missing")
  spaced = text.bytes.map(byte => if byte is '0'..='9' | '.' | '-' { byte } else { ' ' })
  spaced.utf8_lossy().words().list().filter_map(word => word.to_float())
}

pub data Drawn { x: F64, y: F64, degrees: F64 }

pub fn drawn_boat(tab: BrowserTab) -> Drawn {
  [x, y, degrees] = numbers_in(tab, ".escort", "transform") else panic("an unexpected transform")
  Drawn { x, y, degrees }
}
