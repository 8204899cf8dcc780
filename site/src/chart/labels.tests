const sight = Frame { center: Vector {}, width: 30.0 }
const deck = Shape.box(-5.0, -1.0, 5.0, 3.0)

fn spread_from(center: Vector, count: Size) -> List<Vector> {
  spread(List.filled(count, Label { center, size: Vector(4.0, 1.0) }), sight, deck)
    .map(label => label.center)
}

test "labels that want one place, off the chart, are brought in and stacked" {
  expect spread_from(Vector(90.0, 0.0), 3)
    == [Vector(13.0, 0.0), Vector(13.0, 1.1), Vector(13.0, -1.1)]
}

test "a label leaves the boat by the nearer side" {
  expect spread_from(Vector {}, 1) == [Vector(0.0, -2.2)]
}
