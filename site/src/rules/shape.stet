// Convex outlines, for finding where the boat touches things.
import ./vector { Vector }

data Edge { start: Vector, outward: Vector }

pub type Shape { pub readonly corners: List<Vector>, edges: List<Edge> }

// The corners have to run clockwise on the chart.
pub fn Shape.new(corners: [Vector]) -> Shape {
  edges = List.filled_by(corners.size, i => {
    along = corners[(i + 1) % corners.size] - corners[i]
    Edge { start: corners[i], outward: -along.quarter_turn().unit() }
  })

  Shape { corners, edges }
}

pub fn Shape.box(left: F64, top: F64, right: F64, bottom: F64) -> Shape {
  Shape([Vector(left, top), Vector(right, top), Vector(right, bottom), Vector(left, bottom)])
}

// The shortest way out of a shape.
pub data Overlap { outward: Vector, depth: F64 }

// How a disk overlaps this shape, if it does. A point is a disk with no radius.
pub fn Shape.overlap(self, center: Vector, radius: F64 = 0.0) -> Overlap? {
  var least = Overlap { outward: Vector {}, depth: F64.infinity() }
  for edge in @edges {
    depth = radius - (center - edge.start).dot(edge.outward)
    if depth <= 0.0 { return none }
    if depth < least.depth { least = Overlap { outward: edge.outward, depth } }
  }

  least
}
