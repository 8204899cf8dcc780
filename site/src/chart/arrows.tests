import test_tabs { css, wait }
import ../helpers { drawn_boat, numbers_in, take_helm }

test "going astern draws the engine's arrow aft and the prop walk's to port, from the propeller"
    with test_tabs {
  tab = take_helm("First landing")
  tab.click("Half astern")
  wait(2s)
  expect tab.count(css(".arrow")) == 0
  tab.click("Forces")
  expect tab.texts(css(".tag text"))[..2] == ["Engine 133 kg", "Prop walk 46 kg"]

  boat = drawn_boat(tab)
  propeller = Vector(boat.x, boat.y) - Vector.toward(boat.degrees.to_radians()) * 4.0
  for (name, turn) in [("Engine", 180.0), ("Prop walk", -90.0)] {
    drawn = numbers_in(tab, "[data-force='{name}']", "transform")
    expect (Vector(drawn[0], drawn[1]) - propeller).length() < 0.01
    expect drawn[2].is_near(boat.degrees + turn, 0.02)
  }

  // The square root of 1300, over 8, less the head.
  expect numbers_in(tab, "[data-force='Engine']", "d")[2] == 3.91
}
