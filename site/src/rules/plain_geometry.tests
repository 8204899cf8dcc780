// A slow, plain way to measure from an outline, which shares nothing with `Shape.overlap`.
import ./vector { Vector }

fn sides(corners: [Vector]) -> List<(Vector, Vector)> {
  List.filled_by(corners.size, i => (corners[i], corners[(i + 1) % corners.size]))
}

fn distance_to_side(from: Vector, to: Vector, point: Vector) -> F64 {
  along = to - from
  share = ((point - from).dot(along) / along.dot(along)).clamp(0.0, 1.0)
  (from + along * share - point).length()
}

// From inside, a line due east crosses the outline an odd number of times.
fn is_inside(corners: [Vector], point: Vector) -> Bool {
  crossings = sides(corners).count(((from, to)) => {
    if (from.y > point.y) == (to.y > point.y) { return false }
    point.x < from.x + (to.x - from.x) * (point.y - from.y) / (to.y - from.y)
  })

  crossings % 2 == 1
}

// How far the point is from the outline. It's negative inside.
pub fn clearance(corners: [Vector], point: Vector) -> F64 {
  distances = sides(corners).map(((from, to)) => distance_to_side(from, to, point))
  least = distances.min() else panic("the outline has no corners")
  if is_inside(corners, point) { -least } else { least }
}
