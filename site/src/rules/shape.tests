const square = Shape.box(0.0, 0.0, 4.0, 4.0)

expect square.overlap(Vector(2.0, 3.5)) == Overlap { outward: Vector(0.0, 1.0), depth: 0.5 }
expect square.overlap(Vector(-0.5, 2.0)) is none
expect square.overlap(Vector(-0.5, 2.0), radius: 0.75)?.depth == 0.25
