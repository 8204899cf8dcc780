// How she handles in open water.
import ./helm { Helm }
import ./units { knot, ticks_per_second }
import ./weather { Weather }

fn after(seconds: Int, take helm: Helm = Helm {}, weather: Weather = Weather {}) -> Boat {
  var boat = Boat {}
  for tick in 0..seconds * ticks_per_second {
    helm = helm.after_tick()
    boat = boat.moved_by(helm.forces(boat, weather.current) + weather.forces(boat, tick))
  }

  boat
}

test "left alone in a calm, she stays where she is" { expect after(30) == Boat {} }

test "at slow ahead she runs straight, at a little over two knots" {
  boat = after(90, helm: Helm { throttle: 1 })

  // The water and the air together match the thrust when 220 v + 334.5 v² = 750.
  expect boat.velocity.x.is_near(1.2042, 0.001)
  expect boat.position.y == 0.0
}

test "going astern kicks the stern to port" {
  boat = after(4, helm: Helm { throttle: -2 })
  expect boat.velocity.x < 0.0
  expect boat.on_chart(Vector(-5.0, 0.0)).y < -0.5
}

test "the wheel does nothing at rest, until a burst ahead washes over the rudder" {
  expect after(5, helm: Helm { wheel: 3 }) == Boat {}
  expect after(3, helm: Helm { wheel: 3, throttle: 2 }).heading.degrees() > 8.0
  expect after(3, helm: Helm { wheel: -3, throttle: 2 }).heading.degrees() < -8.0
}

test "the wheel can't cancel the kick astern" (wheel: helm.Notch) {
  expect after(3, helm: Helm { wheel, throttle: -2 }).spin > 0.03
}

test "a wind from abeam blows her sideways, bow first" {
  boat = after(10, weather: Weather { wind: Vector(0.0, 12.0 * knot) })
  expect boat.position.y > 1.0 and boat.heading.degrees() > 3.0
}

test "adrift, she takes up most of the current's speed" {
  boat = after(120, weather: Weather { current: Vector(-0.5, 0.0) })
  expect boat.velocity.x.is_near(-0.5, 0.02)
}

test "gusts stay within their share of the wind" (tick: u16) {
  wind = Weather { wind: Vector(10.0, 0.0), gustiness: 0.3 }.wind_at(tick)
  expect 7.0 <= wind.x <= 13.0
}
