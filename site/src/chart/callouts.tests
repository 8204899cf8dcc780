import ../samples { after_ticks, contact_of }

test "a touch that's too light to be listed has no label, and the others keep off its ring" {
  world = after_ticks(World(:lesson(:first_landing)).after_order(:throttle(-2)), 40)
  frame = camera.close_up(world.boat)
  plain = of(world, frame, 0.7, none)

  // The ring is put just where the engine's label would be.
  ring = plain[0].label.center
  ringed = of(world, frame, 0.7, contact_of(:hull, 0.0, spot: world.boat.aboard(ring)))
  expect ringed.map(it => it.reading) == plain.map(it => it.reading)
  expect ringed.all(it => (it.label.nearest_to(ring) - ring).length() > 1.4)
}
