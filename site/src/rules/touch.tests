import ./harbor { Neighbor }
import ./plain_geometry { clearance }

const wall = Obstacle { name: "the wall", shape: Shape.box(-50.0, -20.0, 50.0, 0.0) }
const port_fenders = Fenders { side: :port, ticks_out: 80 }

// She points east, with her port side this far from the wall.
fn off_wall(meters: F64, closing: F64 = 0.0) -> Boat {
  Boat { position: Vector(0.0, 1.7 + meters), velocity: Vector(0.0, -closing) }
}

test "fenders touch before the hull does, but only on the side where they hang" {
  expect wall.touches(off_wall(0.5), port_fenders) == []
  expect wall.touches(off_wall(0.2), port_fenders).map(touch => touch.surface)
    == [:fender, :fender, :fender]
  expect wall.touches(off_wall(0.2), Fenders { ..port_fenders, side: :starboard }) == []
}

test "fenders that have only just been ordered protect nothing, and ordering them twice loses nothing" {
  expect wall.touches(off_wall(0.05), Fenders {}.hung_on(:port)) == []
  expect port_fenders.hung_on(:port) == port_fenders
}

test "fenders that change sides have to be hung all over again" {
  moved = Fenders { ..port_fenders, side: :starboard }.hung_on(:port)
  expect wall.touches(off_wall(0.05), moved) == []
}

test "a corner that pokes her flat side pushes her away" {
  post = Obstacle {
    name: "a post",
    shape: Shape([Vector(-1.5, -1.0), Vector(-0.5, -1.0), Vector(-1.0, 0.1)]),
  }

  [touch] = post.touches(off_wall(0.0), Fenders {}) else panic("there should be one touch")
  expect (touch.force(off_wall(0.0)).push - Vector(0.0, 14_000.0)).length() < 0.01
}

test "a wall never pulls" (centimeters: i8, speed: i8) {
  boat = off_wall(F64(centimeters) / 100.0, closing: F64(speed) / 50.0)
  expect wall.touches(boat, port_fenders).all(touch => touch.force(boat).push.y >= 0.0)
}

// How deep each touch should be. This tries every fender and corner, however far off she is.
fn plain_depths(obstacle: Obstacle, boat: Boat, fenders: Fenders) -> List<(Surface, F64)> {
  (hers, its) = (hull.outline_of(boat).corners, obstacle.shape.corners)
  depths = fenders.spots()
      .map(spot => (Surface.fender, fenders.radius() - clearance(its, boat.on_chart(spot))))
    + hers.map(corner => (Surface.hull, -clearance(its, corner)))
    + its.map(corner => (Surface.hull, -clearance(hers, corner)))
  depths.filter(((_, depth)) => depth > 0.0)
}

// Compares her touches with the plain ones, and returns whether she has any on her bare hull.
fn check_touches(obstacle: Obstacle, boat: Boat, fenders: Fenders) -> Bool {
  (found, plain) = (obstacle.touches(boat, fenders), plain_depths(obstacle, boat, fenders))
  expect found.map(touch => touch.surface) == plain.map(((surface, _)) => surface)
  for index, touch in found {
    expect touch.overlap.depth.is_near(plain[index].1, 1e-9)
    expect (boat.on_chart(touch.spot) - touch.at).length() < 1e-9
  }

  found.any(touch => touch.surface == :hull)
}

test "as she closes on a neighbor from any side, her touches are those that a plain measure finds" (
  bearing: u8,
  heading: u8,
  side: boat.Side,
  ticks_out: u8,
) {
  neighbor = Neighbor("Gannet", 15.0, -1.0)
  fenders = Fenders { side, ticks_out: 80 - ticks_out % 80 }

  // Her bearing and heading are in radians, so small numbers go all round the compass.
  for step in reverse 0..370 {
    position = neighbor.boat.position + Vector.toward(F64(bearing) + 0.1) * F64(step) * 0.03
    closing = Boat { position, heading: Vector.toward(F64(heading)) }
    if check_touches(neighbor.obstacle(), closing, fenders) { return }
  }

  panic("she went through her neighbor")
}

test "her reach covers every corner and fender" {
  expect hull.outline.corners.all(corner => corner.length() <= hull.reach)
  expect port_fenders.spots().all(spot => spot.length() + port_fenders.radius() <= hull.reach)
}

test "a fender touches at its rim, on the side toward the wall" {
  touch = wall.touches(off_wall(0.4), port_fenders).first() else panic("it should touch")
  expect (touch.at - Vector(-0.8, -0.06)).length() < 1e-9
    and touch.overlap.depth.is_near(0.06, 1e-9)
}
