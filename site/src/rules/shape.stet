// Convex outlines, for finding where the boat touches things.
import ./vector { Vector }

data Edge { start: Vector, end: Vector, outward: Vector }

pub type Shape { pub readonly corners: List<Vector>, edges: List<Edge> }
  claim @edges.size == @corners.size
  claim every i, edge in @edges {
    identical(edge.start, @corners[i]) and identical(edge.end, @corners[(i + 1) % @corners.size])
  }

// The corners have to run clockwise on the chart.
pub fn Shape.new(corners: [Vector]) -> Shape {
  edges = List.filled_by(corners.size, i => {
    (start, end) = (corners[i], corners[(i + 1) % corners.size])
    Edge { start, end, outward: -(end - start).quarter_turn().unit() }
  })

  Shape { corners, edges }
}

pub fn Shape.box(left: F64, top: F64, right: F64, bottom: F64) -> Shape {
  Shape([Vector(left, top), Vector(right, top), Vector(right, bottom), Vector(left, bottom)])
}

// The shortest way out of a shape.
pub data Overlap { outward: Vector, depth: F64 }

// How a disk overlaps this shape, if it does. A point is a disk with no radius.
pub fn Shape.overlap(self, center: Vector, radius: F64 = 0.0) -> Overlap? {
  // Nothing touches a shape that it's clear of.
  claim if result is not none and radius >= 0.0 and @edges.all(edge => edge.can_measure(center)) {
    @edges.all(edge => edge.height_of(center) <= 0.0)
      or @edges.any(edge => edge.is_within(radius, center))
  }

  // And nothing gets inside unnoticed.
  claim if radius >= 0.0 and @edges.all(edge => edge.height_of(center) < 0.0) { result is not none }

  var nearest = @edges[0], highest = -F64.infinity()
  for done, edge in @edges {
    invariant any other in @edges { identical(other, nearest) }
    invariant highest == -F64.infinity()
      or (highest == nearest.height_of(center) and not (highest >= radius))
    invariant every other in @edges[..done] { not (other.height_of(center) > highest) }

    height = (center - edge.start).dot(edge.outward)
    if height >= radius { return none }
    if height > highest { (nearest, highest) = (edge, height) }
  }

  // Off a corner, a disk can cross the lines of both edges and still be clear of the shape.
  if highest > 0.0 and nearest.corner_facing(center) is some(corner) {
    away = center - corner
    if away.length() < radius {
      return Overlap { outward: away.unit(), depth: radius - away.length() }
    }

    return none
  }

  Overlap { outward: nearest.outward, depth: radius - highest }
}

// This is none unless the point lies beyond one of the edge's ends.
fn Edge.corner_facing(self, point: Vector) -> Vector? {
  along = @end - @start
  if (point - @start).dot(along) < 0.0 { return @start }
  if (point - @end).dot(along) > 0.0 { return @end }
  none
}

// How far outside the edge's line a point is.
spec fn Edge.height_of(self, point: Vector) -> F64 { (point - @start).dot(@outward) }

// This only rules out sums that aren't numbers.
spec fn Edge.can_measure(self, point: Vector) -> Bool {
  along = @end - @start
  not @height_of(point).is_nan()
    and not (point - @start).dot(along).is_nan()
    and not (point - @end).dot(along).is_nan()
}

// Whether the point is this near to one of the edge's ends, or to somewhere between them.
spec fn Edge.is_within(self, radius: F64, point: Vector) -> Bool {
  along = @end - @start
  is_beside = (point - @start).dot(along) >= 0.0 and (point - @end).dot(along) <= 0.0
  (point - @start).length() < radius
    or (point - @end).length() < radius
    or (is_beside and 0.0 <= @height_of(point) < radius)
}
