import test_tabs { css, open_tab }

test "the boat is drawn where the lesson starts her" with test_tabs {
  tab = open_tab("/")
  expect tab.attribute(css(".escort"), "transform") == "translate(24 17) rotate(-150)"
}
