// The water that every lesson takes place in.
import ./boat { Boat }
import ./hull
import ./shape { Shape }
import ./touch { Obstacle }
import ./vector { Vector }

// She has left the harbor once she's further than this along the quay, or out from it.
pub const half_width = 42.0
pub const depth = 36.0

pub const quay = Obstacle { name: "the quay", shape: Shape.box(-200.0, -100.0, 200.0, 0.0) }

pub fn has(point: Vector) -> Bool { point.x.abs() <= half_width and point.y <= depth }

// Another boat, which is tied up so tightly that she doesn't move.
pub data Neighbor { key name: Text, boat: Boat }

pub fn Neighbor.new(name: Str, x: F64, facing: F64) -> Neighbor {
  Neighbor { name, boat: Boat { position: Vector(x, 2.1), heading: Vector(facing, 0.0) } }
}

pub fn Neighbor.obstacle(self) -> Obstacle {
  Obstacle { name: @name, shape: hull.outline_of(@boat) }
}
