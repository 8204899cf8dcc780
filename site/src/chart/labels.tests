const sight = Frame { center: Vector {}, width: 30.0 }
const deck = Shape.box(-5.0, -1.0, 5.0, 3.0)

fn spread_from(center: Vector, count: Size) -> List<Vector> {
  spread(List.filled(count, Label { center, size: Vector(4.0, 1.0) }), sight, deck)
    .map(label => label.center)
}

test "labels that want one place, off the chart, are brought in and stacked" {
  expect spread_from(Vector(90.0, 0.0), 3)
    == [Vector(13.0, 0.0), Vector(13.0, 1.1), Vector(13.0, -1.1)]
}

test "a label leaves the boat by the nearer side" {
  expect spread_from(Vector {}, 1) == [Vector(0.0, -2.2)]
}

test "wherever labels want to be, each ends up wholly on the chart" (places: List<(i8, i8)>) {
  wanted = places.map(((x, y)) => Label { center: Vector(F64(x), F64(y)), size: Vector(8.0, 1.0) })
  for label in spread(wanted, sight, deck) {
    expect label.center.x.abs() + 4.0 <= 15.0 and label.center.y.abs() + 0.5 <= 10.345
  }
}

test "where there's no gap beside the boat, labels lie over her and not over each other" {
  ship = Shape.box(-5.0, -9.0, 5.0, 9.0)
  label = Label { center: Vector(0.0, each(-10.0, 0.0, 4.0)), size: Vector(4.0, 1.0) }
  placed = spread(List.filled(each(2..=12), label), sight, ship)
  expect placed.all(one => placed.count(other => other.overlaps(one)) == 1)
}

test "labels that are too many for one column go to the chart's edge, and not over each other" {
  placed = spread(List.filled(30, Label { center: Vector {}, size: Vector(4.0, 1.0) }), sight, deck)
  expect placed.all(one => placed.count(other => other.overlaps(one)) == 1)
}

test "wherever a ring is and the other labels want to be, the ring's own is nearest to it" (
  spot: (i8, i8),
  push: i8,
  places: List<(i8, i8)>,
) {
  (ring, size) = (Vector(F64(spot.0) / 9.0, F64(spot.1) / 13.0), Vector(8.0, 1.5))
  others = places.map(((x, y)) => Label { center: ring + Vector(F64(x), F64(y)) / 10.0, size })
  own = Label.at_ring(ring, Vector(1.0, F64(push)), size, sight)
  placed = spread(others, sight, deck, ring: Ring { center: ring, label: own })
  gaps = ([own] + placed).map(it => (it.nearest_to(ring) - ring).length())
  expect gaps[1..].all(gap => gap > gaps[0])
}
