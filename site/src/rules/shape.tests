import ./hull
import ./plain_geometry { clearance }

const square = Shape.box(0.0, 0.0, 4.0, 4.0)

expect square.overlap(Vector(2.0, 3.5)) == Overlap { outward: Vector(0.0, 1.0), depth: 0.5 }
expect square.overlap(Vector(-0.5, 2.0)) is none
expect square.overlap(Vector(-0.5, 2.0), radius: 0.75)?.depth == 0.25

test "off a corner, a disk is measured from the corner and pushed straight away from it" {
  center = Vector(4.75, 5.0)
  expect square.overlap(center, radius: each(1.1, 1.25)) is none
  expect square.overlap(center, radius: 1.5) == Overlap { outward: Vector(0.6, 0.8), depth: 0.25 }
}

test "all round every corner, an overlap is as deep as a plain measure says, and leads out" {
  shape = each(square, hull.outline)
  radius = each(0.0, 0.23, hull.reach)
  for corner in shape.corners {
    for degrees in 1..360 by 7 {
      for distance in [0.01, radius + 0.004, (radius - 0.004).abs(), radius + 0.03] {
        center = corner + Vector.toward(F64(degrees).to_radians()) * distance
        depth = radius - clearance(shape.corners, center)
        found = shape.overlap(center, radius: radius)
        expect (found is not none) == (depth > 0.0)
        overlap = found else continue
        expect overlap.depth.is_near(depth, 1e-9)
        expect clearance(shape.corners, center + overlap.outward * depth).is_near(radius, 1e-9)
      }
    }
  }
}
