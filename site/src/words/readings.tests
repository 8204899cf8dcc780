test "going astern, the readings match the sums done by hand" {
  var world = World(:lesson(:first_landing)).after_order(:throttle(-2))
  for _ in 0..40 { world = world.after_tick() }

  // 1300 N is 133 kg. The walk is 35% of that, and acts four meters aft.
  expect of(world)[..2].map(reading => (reading.name, reading.kilograms, reading.turning))
    == [("Engine", 133, 0), ("Prop walk", 46, 186)]
  expect not of(world).any(reading => reading.force.source is :rudder | :current)
}

test "the current's share is told apart from the drag of her own way" {
  // At 0.8 knots the drag is 146 N, and at 2 knots through the water it's 576 N.
  expect of(World(:lesson(:ferry_glide))).map(reading => (reading.name, reading.kilograms))
    == [("Current", 44), ("Water drag", 15)]
}
