// A place, a velocity or a force, seen from above. On the chart, x runs east and y runs south, so
// a positive angle is clockwise. Aboard, x runs toward the bow and y to starboard.
pub data Vector { x: F64 = 0.0, y: F64 = 0.0 }
pub Vector is vector

pub fn Vector.new(x: F64, y: F64) -> Vector { Vector { x, y } }

// The vector of length 1 at this many radians from the x axis.
pub fn Vector.toward(angle: F64) -> Vector { Vector(angle.cos(), angle.sin()) }

pub fn Vector.dot(self, other: Vector) -> F64 { @x * other.x + @y * other.y }
pub fn Vector.cross(self, other: Vector) -> F64 { @x * other.y - @y * other.x }
pub fn Vector.length(self) -> F64 { (@x * @x + @y * @y).sqrt() }
pub fn Vector.degrees(self) -> F64 { @y.atan2(@x).to_degrees() }
pub fn Vector.quarter_turn(self) -> Vector { Vector(-@y, @x) }

// A vector of zero has no direction, and stays zero.
pub fn Vector.unit(self) -> Vector {
  if @length() == 0.0 { self } else { self / @length() }
}

// Turns through the angle of `direction`, whose length has to be 1.
pub fn Vector.turned(self, direction: Vector) -> Vector {
  direction * @x + direction.quarter_turn() * @y
}

pub fn Vector.turned_back(self, direction: Vector) -> Vector {
  Vector(direction.dot(self), direction.cross(self))
}

expect Vector(3.0, 4.0).length() == 5.0
expect Vector {}.unit() == Vector {}
expect Vector(2.0, 1.0).turned(Vector(0.0, 1.0)) == Vector(-1.0, 2.0)
expect Vector(-1.0, 2.0).turned_back(Vector(0.0, 1.0)) == Vector(2.0, 1.0)
