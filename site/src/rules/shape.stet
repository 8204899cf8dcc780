// Convex outlines, for finding where the boat touches things.
import ./vector { Vector }

data Edge { start: Vector, end: Vector, outward: Vector }

pub type Shape { pub readonly corners: List<Vector>, edges: List<Edge> }

// The corners have to run clockwise on the chart.
pub fn Shape.new(corners: [Vector]) -> Shape {
  edges = List.filled_by(corners.size, i => {
    (start, end) = (corners[i], corners[(i + 1) % corners.size])
    Edge { start, end, outward: -(end - start).quarter_turn().unit() }
  })

  Shape { corners, edges }
}

pub fn Shape.box(left: F64, top: F64, right: F64, bottom: F64) -> Shape {
  Shape([Vector(left, top), Vector(right, top), Vector(right, bottom), Vector(left, bottom)])
}

// The shortest way out of a shape.
pub data Overlap { outward: Vector, depth: F64 }

// How a disk overlaps this shape, if it does. A point is a disk with no radius.
pub fn Shape.overlap(self, center: Vector, radius: F64 = 0.0) -> Overlap? {
  var nearest = @edges[0], least = F64.infinity()
  for edge in @edges {
    depth = radius - (center - edge.start).dot(edge.outward)
    if depth <= 0.0 { return none }
    if depth < least { (nearest, least) = (edge, depth) }
  }

  // Off a corner, a disk can cross the lines of both edges and still be clear of the shape.
  if least < radius and nearest.corner_facing(center) is some(corner) {
    depth = radius - (center - corner).length()
    if depth <= 0.0 { return none }
    return Overlap { outward: (center - corner).unit(), depth }
  }

  Overlap { outward: nearest.outward, depth: least }
}

// This is none unless the point lies beyond one of the edge's ends.
fn Edge.corner_facing(self, point: Vector) -> Vector? {
  along = @end - @start
  if (point - @start).dot(along) < 0.0 { return @start }
  if (point - @end).dot(along) > 0.0 { return @end }
  none
}
