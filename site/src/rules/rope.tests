test "a slack rope does nothing, however fast it's running out" {
  rope = Rope { span: Vector(3.0, 4.0), length: 5.5, opening: 3.0 }
  expect rope.pull() == Vector {} and rope.slack() == 0.5
  expect Rope { ..rope, length: 5.0 }.pull() == Vector {}
}

test "a stretched rope pulls straight at the bollard" {
  rope = Rope { span: Vector(3.0, -4.0), length: 4.5 }
  expect rope.tension() == 7000.0
  expect rope.pull() == Vector(4200.0, -5600.0)
}

test "a stretched rope doesn't push as the boat springs back" {
  expect Rope { span: Vector(3.0, 4.0), length: 4.5, opening: -2.0 }.pull() == Vector {}
}

test "a rope in somebody's hands slips at their grip" {
  expect Rope { span: Vector(3.0, 4.0), length: 1.0, grip: 150.0 }.tension() == 150.0
}

test "the pull always lies along the rope, at the rope's tension" (
  x: i8,
  y: i8,
  length: u8,
  opening: i8,
) {
  rope = Rope {
    span: Vector(F64(x), F64(y)) / 10.0,
    length: F64(length) / 10.0,
    opening: F64(opening) / 50.0,
  }

  expect (rope.pull() - rope.span.unit() * rope.tension()).length() < 1e-6
}
