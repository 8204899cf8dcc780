// The berth, and what it takes to be moored in it. The quay's face runs along y = 0, with the
// water to the south, and the berth's middle is at x = 0.
import ./boat { Boat, Side }
import ./hull
import ./lines { Line }
import ./units { knot, ticks_per_second }
import ./vector { Vector }

// This is the box that's drawn on the water.
pub const half_length = 7.0
pub const width = 4.6

// It runs this far under the quay, since a hull that presses on the quay sinks in a little.
pub const under_quay = 1.0

// Where her middle is when she lies on her fenders.
pub const center = Vector(0.0, 2.2)

const bollard_y = -0.7

const still_speed = 0.2 * knot
pub const hold_ticks = 5 * ticks_per_second

// `side` is the side of the boat that goes against the quay.
pub data Berth { side: Side, required: List<Line> }

pub fn Berth.bollard(self, line: Line) -> Vector {
  Vector(line.bollard * @side.facing(), bollard_y)
}

// The quay has a bollard every five meters.
pub fn bollard_near(x: F64) -> Vector { Vector((x / 5.0).floor() * 5.0 + 2.5, bollard_y) }

// How far her middle is from where it should end up.
pub fn distance_off(boat: Boat) -> F64 { (boat.position - center).length() }

pub fn Berth.holds(self, boat: Boat) -> Bool {
  // The quay is to the north, so her port side is toward it when she points east.
  spec is_right_way_round = if @side == :port { boat.heading.x > 0.0 } else { boat.heading.x < 0.0 }
  claim result
    == (is_right_way_round and every spot in hull.outline.corners { lies_in_box(boat, spot) })

  prove (boat.heading.x * @side.facing() > 0.0) == is_right_way_round

  boat.heading.x * @side.facing() > 0.0
    and hull.outline.corners.all(spot => is_in_box(boat.on_chart(spot)))
}

fn is_in_box(point: Vector) -> Bool {
  point.x.abs() <= half_length and -under_quay <= point.y <= width
}

// This works out for itself where the spot is, so that it checks `on_chart` too.
spec fn lies_in_box(boat: Boat, spot: Vector) -> Bool {
  (cosine, sine) = (boat.heading.x, boat.heading.y)
  east = boat.position.x + (cosine * spot.x + -sine * spot.y)
  south = boat.position.y + (sine * spot.x + cosine * spot.y)
  -7.0 <= east <= 7.0 and -1.0 <= south <= 4.6
}

// A boat that spins on the spot isn't still, so this counts the speed of her ends.
pub fn is_still(boat: Boat) -> Bool {
  spec limit = 0.2 * (1852.0 / 3600.0)
  spec way = boat.velocity
  claim result
    == ((way.x * way.x + way.y * way.y).sqrt() <= limit and boat.spin.abs() * 5.3 <= limit)

  boat.speed() <= still_speed and boat.spin.abs() * hull.reach <= still_speed
}

// Her way and her swing have a limit each, so together they can move an end at twice that.
pub proof fn no_part_of_a_still_boat_moves_fast(boat: Boat, point: Vector) {
  require is_still(boat) and (point - boat.position).length() <= hull.reach

  claim boat.velocity_at(point).length() <= 0.41 * knot

  (way, arm) = (boat.velocity, point - boat.position)
  swing = arm.quarter_turn() * boat.spin
  prove way.x.abs() <= 1.0 and way.y.abs() <= 1.0
  prove way.dot(way) <= 0.0106
  prove arm.x.abs() <= 6.0 and arm.y.abs() <= 6.0
  prove arm.dot(arm) <= 28.1
  prove boat.spin.abs() <= 0.01942
  prove swing.dot(swing) <= 0.0106
  slow_speeds_add_up(way, swing)
}

// 0.0106 is the square of 0.2 knots, in meters a second.
proof fn slow_speeds_add_up(first: Vector, second: Vector) {
  require first.x.abs() <= 1.0, first.y.abs() <= 1.0, first.dot(first) <= 0.0106
  require second.x.abs() <= 1.0, second.y.abs() <= 1.0, second.dot(second) <= 0.0106

  claim (first + second).length() <= 0.21
}
