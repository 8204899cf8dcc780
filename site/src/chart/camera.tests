fn Frame.shows(self, point: Vector, margin: F64 = 0.0) -> Bool {
  offset = point - @center
  offset.x.abs() + margin <= @width / 2.0 and offset.y.abs() + margin <= @height() / 2.0
}

test "the whole boat and the berth's bollards are always in sight" {
  position = Vector(each(-42.0, -9.0, 0.0, 20.0, 42.0), each(1.7, 12.0, 36.0))
  frame = following(Boat { position })
  expect frame.shows(position, margin: 5.3)
  expect frame.shows(Vector(-7.5, -0.7)) and frame.shows(Vector(7.5, -0.7))
}
