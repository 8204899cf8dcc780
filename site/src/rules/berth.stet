// The berth, and what it takes to be moored in it. The quay's face runs along y = 0, with the
// water to the south, and the berth's middle is at x = 0.
import ./boat { Boat, Side }
import ./hull
import ./lines { Line }
import ./units { knot, ticks_per_second }
import ./vector { Vector }

// This is the box that's drawn on the water.
pub const half_length = 7.0
pub const width = 4.6

// Where her middle is when she lies on her fenders.
pub const center = Vector(0.0, 2.2)

const bollard_y = -0.7

pub const still_speed = 0.2 * knot
pub const hold_ticks = 5 * ticks_per_second

// `side` is the side of the boat that goes against the quay.
pub data Berth { side: Side, required: List<Line> }

// 1 if she has to point east, and -1 if west.
pub fn Berth.facing(self) -> F64 { -@side.sign }

pub fn Berth.bollard(self, line: Line) -> Vector { Vector(line.bollard * @facing(), bollard_y) }

// The quay has a bollard every five meters.
pub fn bollard_near(x: F64) -> Vector { Vector((x / 5.0).floor() * 5.0 + 2.5, bollard_y) }

pub fn Berth.holds(self, boat: Boat) -> Bool {
  boat.heading.x * @facing() > 0.0
    and hull.outline.corners.all(spot => is_in_box(boat.on_chart(spot)))
}

fn is_in_box(point: Vector) -> Bool { point.x.abs() <= half_length and point.y <= width }

// A boat that spins on the spot isn't still, so this counts the speed of her ends.
pub fn is_still(boat: Boat) -> Bool {
  boat.speed() <= still_speed and boat.spin.abs() * hull.reach <= still_speed
}
