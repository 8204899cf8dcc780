import ../samples { after_ticks }
import ../words/readings
import ./lessons { Lesson }
import ./vector { Vector }

// She lies still in the first lesson's berth, with both of its lines fast and a little slack.
fn tied_up(exercise: Exercise = :lesson(:first_landing)) -> World {
  World {
    ..World(exercise),
    boat: Boat { position: berth.center },
    states: [:fast(5.0), :aboard, :aboard, :fast(4.2)],
  }
}

test "the task is complete after five seconds moored, and not a tick sooner" {
  expect after_ticks(tied_up(), 199).outcome() is none
  expect after_ticks(tied_up(), 200).outcome() == :complete
}

test "a required line that's only in hand, or let go, leaves the task open" {
  order = Order.line(each(Line.bow, Line.stern), each(Work.ease, Work.let_go))
  expect after_ticks(tied_up().after_order(order), 400).outcome() is none
}

test "each lesson needs just its own lines fast, and not too slack" {
  (lesson, needed) = each(
    (Lesson.first_landing, [true, false, false, true]),
    (Lesson.wrong_side, [true, false, false, true]),
    (Lesson.blown_on, [true, false, false, true]),
    (Lesson.ferry_glide, [true, false, true, true]),
    (Lesson.blown_off, [true, true, false, true]),
    (Lesson.homecoming, [true, true, true, true]),
  )
  boat = Boat { position: berth.center, heading: Vector(lesson.setup().berth.side.facing(), 0.0) }
  for index, is_needed in needed {
    var world = World { ..World(:lesson(lesson)), boat }
    for line in Line.all {
      world.states[Int(line)] = :fast(world.lead(line).distance() + 0.99)
    }

    expect world.is_moored()
    distance = world.lead(Line.all[index]).distance()
    for state in [lines.State.in_hand(distance), :fast(distance + 1.01)] {
      world.states[index] = state
      expect world.is_moored() != is_needed
    }
  }
}

test "a touch of the throttle starts the five seconds again, even with no tick in between" {
  world = after_ticks(tied_up(), 199).after_order(:throttle(each(-1, 1))).after_order(:throttle(0))
  expect after_ticks(world, 199).outcome() is none
  expect after_ticks(world, 200).outcome() == :complete
}

test "she isn't moored if she's outside the box, the wrong way round, moving or swinging" {
  boat = each(
    Boat { position: Vector(2.1, 2.2) },
    Boat { position: Vector(-2.1, 2.2) },
    Boat { position: Vector(0.0, 3.0) },
    Boat { position: berth.center, heading: Vector(-1.0, 0.0) },
    Boat { position: berth.center, velocity: Vector(0.11, 0.0) },
    Boat { position: berth.center, spin: -0.03 },
  )
  expect not World { ..tied_up(), boat }.is_moored()
}

test "motoring against the bow spring, steering away from the quay, swings the stern in against the wind" {
  boat = Boat { position: Vector(0.0, 3.2), heading: Vector.toward(-0.35) }
  var world = World { ..World(:lesson(:blown_off)), boat }
  for order in [Order.fenders(:port), :throttle(1), :wheel(3)] { world = world.after_order(order) }
  world.states[Int(Line.bow_spring)] = :fast(world.lead(:bow_spring).distance())

  world = after_ticks(world, 40 * ticks_per_second)
  expect world.berth().holds(world.boat) and berth.is_still(world.boat)
  expect world.boat.heading.degrees().abs() < 5.0
}

test "running out to sea ends the attempt, and so do ten minutes" {
  expect after_ticks(World(:lesson(:ferry_glide)).after_order(:throttle(3)), 1400).outcome()
    == :left_harbor
  expect World { ..World(:lesson(:blown_on)), tick: 24_000 }.outcome() == :out_of_time
}

test "ramming the quay at full speed is a crash, and she doesn't go through it" {
  boat = Boat { position: Vector(0.0, 30.0), heading: Vector.toward(each(-1.57, -1.2, -2.4)) }
  var world = World { ..World(:lesson(:first_landing)), boat }.after_order(:throttle(3))
  for _ in 0..30 * ticks_per_second {
    world = world.after_tick()
    expect hull.outline_of(world.boat).corners.all(corner => corner.y > -0.5)
  }

  expect world.contacts.all[0].severity() == :crash
}

test "no handling makes the simulation blow up" (exercise: Exercise, steps: List<(Order, u8)>) {
  var world = tied_up(exercise: exercise)
  for (order, ticks) in steps {
    world = after_ticks(world.after_order(order), ticks)
    expect world.boat.speed() < 4.0 and world.boat.spin.abs() < 1.5

    // This sails on after she has left the harbor, so she can round the quay's end, 200 m along.
    expect world.boat.position.y > 1.0 or world.boat.position.x.abs() > 200.0
  }
}

test "in any handling, every line's force points at its bollard" (steps: List<(Order, u8)>) {
  var world = tied_up(exercise: :lesson(:blown_off))
  for (order, ticks) in steps {
    world = after_ticks(world.after_order(order), ticks)
    for force in world.forces() {
      :line(line) = force.source else continue
      toward = (world.berth().bollard(line) - force.at).unit()
      expect (force.push - toward * force.push.length()).length() < 1e-6
    }
  }
}

test "each line pulls from its cleat on the quay's side, harder as that cleat draws away" {
  (lesson, facing) = each((Lesson.first_landing, 1.0), (Lesson.wrong_side, -1.0))

  // These are on the chart, for a boat that points east from the middle of the berth.
  (line, cleat_x, cleat_y, bollard_x) = each(
    (Line.bow, 4.2, 1.75, 7.5),
    (Line.bow_spring, 2.0, 0.75, -2.5),
    (Line.stern_spring, -2.6, 0.7, 2.5),
    (Line.stern, -4.6, 0.9, -7.5),
  )
  cleat = Vector(cleat_x * facing, cleat_y)
  span = Vector(bollard_x * facing, -0.7) - cleat
  boat = Boat { position: berth.center, heading: Vector(facing, 0.0), velocity: span.unit() * -0.2 }

  // Ten centimeters of stretch is 1400 N, and drawing away at 0.2 m/s adds half as much again.
  for (state, newtons) in [
    (lines.State.fast(span.length() - 0.1), 2100.0),
    (lines.State.in_hand(span.length() - 0.1), 150.0),
  ] {
    var world = World { ..World(:lesson(lesson)), boat }
    world.states[Int(line)] = state
    [force] = world.forces().filter(it => it.source is :line(_)) else panic("one line is taut")
    expect force.source == :line(line) and (force.at - cleat).length() < 1e-9
    expect (force.push - span.unit() * newtons).length() < 1e-6
  }
}

// She's turned so that only this corner of her hull is on the quay, at `x`, and is sliding along
// it.
fn leaning_on(corner: Size, x: F64) -> World {
  corners = hull.outline.corners
  spot = corners[corner]
  (before, after) =
    (corners[(corner - 1).floor_mod(corners.size)], corners[(corner + 1) % corners.size])
  outward = ((spot - before).unit() + (spot - after).unit()).unit()
  heading = Vector(0.0, -1.0).turned_back(outward)
  position = Vector(x, -0.001) - spot.turned(heading)
  World {
    ..World(:lesson(:first_landing)),
    boat: Boat { position, heading, velocity: Vector(0.1, -0.03) },
  }
}

fn check_each_corner(x: F64) {
  for corner, spot in hull.outline.corners {
    part = if -2.5 <= spot.x <= 1.5 { "midships" } else if spot.x > 0.0 { "bow" } else { "stern" }
    var world = leaning_on(corner, x)
    for _ in 0..8 {
      world = world.after_tick()
      forces = readings.of(world).map(reading => reading.name.lower_ascii())
      expect forces.filter(name => name.ends_with("impact")) == ["{part} impact"]
      expect world.contacts.all.map(contact => contact.part.name) == [part]
    }
  }
}

test "wherever a spot touches, it's one contact and one force, both named for its own part" (
  decimeters: i8,
) {
  check_each_corner(F64(decimeters) / 10.0 - 5.0)
}

test "rounding doesn't move the corner where midships ends into the stern" {
  check_each_corner(-5.0)
}

test "each neighbor that's drawn can be hit, is named in the contact, and pushes her off" {
  lesson = each(Lesson.all)
  for neighbor in lesson.setup().neighbors {
    position = neighbor.boat.position + Vector(0.0, 6.69)
    world = World {
      ..World(:lesson(lesson)),
      boat: Boat { position, heading: Vector(0.0, -1.0) },
    }.after_tick()

    expect world.contacts.all.map(it => "{it.obstacle} {it.part.name}") == ["{neighbor.name} bow"]
    expect world.forces().any(force => force.source == :impact(:bow) and force.push.y > 1000.0)
  }
}

// This goes by where her corners are, and not by her touches. The quay is at y < 0.
test "however she's driven along the quay, each corner that strikes it is in a contact's first second" (
  corner: u8,
  burst: (Notch, Notch),
  wheel: Notch,
  is_astern: Bool,
) {
  var world = leaning_on(corner % hull.outline.corners.size, -25.0), arrivals = 0
  for (throttle, turn) in [burst, (if is_astern { -3 } else { 3 }, wheel)] {
    world = world.after_order(:throttle(throttle)).after_order(:wheel(turn))
    for _ in 0..6 * ticks_per_second {
      before = copy world.boat
      world = world.after_tick()
      for spot in hull.outline.corners {
        (was, now) = (before.on_chart(spot).y, world.boat.on_chart(spot).y)
        if now >= 0.0 or (was < 0.0 and world.tick > 1) { continue }
        arrivals += 1
        if (was - now) / units.tick_seconds < 0.52 * units.knot { continue }
        expect world.contacts.all.any(
          it => it.part == hull.part_at(spot) and world.tick - it.tick <= ticks_per_second
        )
      }

      // One unbroken touch of one spot is never listed twice.
      expect world.contacts.all.size <= arrivals
    }
  }
}
