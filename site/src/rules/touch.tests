const wall = Obstacle { name: "the wall", shape: Shape.box(-50.0, -20.0, 50.0, 0.0) }
const port_fenders = Fenders { side: :port, ticks_out: 80 }

// She points east, with her port side this far from the wall.
fn off_wall(meters: F64, closing: F64 = 0.0) -> Boat {
  Boat { position: Vector(0.0, 1.7 + meters), velocity: Vector(0.0, -closing) }
}

test "fenders touch before the hull does, but only on the side where they hang" {
  expect wall.touches(off_wall(0.5), port_fenders) == []
  expect wall.touches(off_wall(0.2), port_fenders).map(touch => touch.surface)
    == [:fender, :fender, :fender]
  expect wall.touches(off_wall(0.2), Fenders { ..port_fenders, side: :starboard }) == []
}

test "fenders that have only just been ordered protect nothing, and ordering them twice loses nothing" {
  expect wall.touches(off_wall(0.05), Fenders {}.hung_on(:port)) == []
  expect port_fenders.hung_on(:port) == port_fenders
}

test "a corner that pokes her flat side pushes her away" {
  post = Obstacle {
    name: "a post",
    shape: Shape([Vector(-1.5, -1.0), Vector(-0.5, -1.0), Vector(-1.0, 0.1)]),
  }

  [touch] = post.touches(off_wall(0.0), Fenders {}) else panic("there should be one touch")
  expect (touch.force(off_wall(0.0)).push - Vector(0.0, 14_000.0)).length() < 0.01
}

test "a wall never pulls" (centimeters: i8, speed: i8) {
  boat = off_wall(F64(centimeters) / 100.0, closing: F64(speed) / 50.0)
  expect wall.touches(boat, port_fenders).all(touch => touch.force(boat).push.y >= 0.0)
}
