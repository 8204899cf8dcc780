import test_tabs
import ../helpers { numbers_in, open_lesson }

test "the wind's streaks and the current's chevrons point the way that each is going"
    with test_tabs {
  tab = open_lesson("Home from France")

  // The chart's angles run clockwise from east, so a bearing of 160° is 70.
  expect numbers_in(tab, "#breeze", "patternTransform")[2] == 70.0
  expect numbers_in(tab, "#stream", "patternTransform")[2] == 0.0
}

test "the box that's drawn is the one that she has to lie in" with test_tabs {
  tab = open_lesson("First landing")
  box = ["x", "y", "width", "height"].flat_map(name => numbers_in(tab, ".berth rect", name))
  expect box == [-7.0, -1.0, 14.0, 5.6]
}
