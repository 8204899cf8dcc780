import ../samples { contact_of }
import ./shape { Overlap }

const closing = Boat { velocity: Vector(1.0, -0.25) }

fn touch_at(x: F64, surface: Surface = :fender) -> Touch {
  overlap = Overlap { outward: Vector(0.0, 1.0), depth: 0.01 }
  spot = Vector(x, -2.0)
  Touch { obstacle: "the quay", surface, at: spot, spot, overlap }
}

test "a touch that goes on is one contact, and one that comes back later is another" {
  var log = ContactLog()
  for tick in [10, 11, 12, 52, 93] { log.note(tick, closing, [touch_at(2.0)]) }
  expect log.all.map(contact => contact.tick) == [10, 93]
}

test "each part that touches is listed, and so is the hull behind a flattened fender" {
  var log = ContactLog()
  log.note(1, closing, [
    touch_at(2.0),
    touch_at(0.0),
    touch_at(-4.0),
    touch_at(2.0, surface: :hull),
  ])
  expect log.all.map(contact => (contact.part, contact.surface))
    == [(:bow, :fender), (:midships, :fender), (:stern, :fender), (:bow, :hull)]
}

test "a contact's speed counts her swing, and not her sliding along" {
  var log = ContactLog()
  log.note(1, Boat { ..closing, spin: 0.125 }, [touch_at(-4.0)])
  expect log.all[0].speed == 0.75
}

fn severity(surface: Surface, knots: F64) -> Severity {
  contact_of(surface, knots * knot).severity()
}

expect severity(:fender, 0.5) == :kiss
expect severity(:fender, 0.51) == :bump
expect severity(:fender, 1.21) == :crash
expect severity(:hull, 0.01) == :scrape
expect severity(:hull, 0.51) == :crash
expect severity(:fender, 1.2) == :bump
expect severity(:hull, 0.5) == :scrape

// At x = -4, she's coming in at 0.75 m/s.
const swinging = Boat { ..closing, spin: 0.125 }

// One corner of her stern leans on the quay from tick 0, and these touches join it at `from`.
fn ticks_listed(from: Int, joining: [Touch]) -> List<Int> {
  var log = ContactLog()
  leaning = touch_at(-5.0, surface: :hull)
  for tick in 0..200 {
    log.note(tick, swinging, if tick < from { [leaning] } else { [leaning] + joining })
  }

  log.all.map(contact => contact.tick)
}

test "a blow elsewhere on a part that's touching is listed once, after the contact's first second" {
  blow = touch_at(-4.0, surface: :hull)
  expect ticks_listed(40, [blow]) == [0]
  expect ticks_listed(41, [blow]) == [0, 41]
}

test "a gentle touch isn't a blow, and nor are two corners that slide past each other" {
  blow = touch_at(-4.0, surface: :hull)
  sliding = Touch { ..blow, overlap: Overlap { outward: Vector(1.0, 0.0), depth: 0.01 } }
  expect ticks_listed(50, [sliding]) == [0]
  expect ticks_listed(50, [blow, sliding]) == [0]
}

fn coming_in(speed: F64) -> Boat { Boat { velocity: Vector(0.0, -speed) } }

// Each contact's beginning, and then the tick, the place and the speed of its worst instant.
fn worst_of(log: ContactLog) -> List<(Int, Int, F64, F64)> {
  log.all.map(it => (it.tick, it.worst_tick, it.spot.x, it.speed))
}

test "a contact keeps the earliest of its fastest instants, until it ends" {
  var log = ContactLog()
  for (tick, x, speed) in [
    (1, 2.0, -0.1), (2, 2.1, 0.1), (42, 2.2, 0.5), (43, 2.3, 0.5), (44, 2.4, 0.2), (85, 2.5, 0.9),
  ] {
    log.note(tick, coming_in(speed), [touch_at(x)])
  }

  expect worst_of(log) == [(1, 42, 2.2, 0.5), (85, 85, 2.5, 0.9)]
}

test "every touch in the tick of a blow counts toward the new contact, and none toward the old" {
  (leaning, blow) = (touch_at(-5.0, surface: :hull), touch_at(-4.0, surface: :hull))
  var log = ContactLog()
  for tick in 0..50 { log.note(tick, coming_in(0.125), [leaning]) }
  log.note(50, swinging, each([leaning, blow], [blow, leaning]))
  expect worst_of(log) == [(0, 0, -5.0, 0.125), (50, 50, -5.0, 0.875)]
}

test "two corners that slide past each other have the gentle one's speed, even as they first touch" {
  head_on = touch_at(-4.0, surface: :hull)
  sliding = Touch { ..head_on, overlap: Overlap { outward: Vector(1.0, 0.0), depth: 0.01 } }
  var log = ContactLog()
  log.note(1, Boat { velocity: Vector(-0.125, -2.0) }, each([head_on, sliding], [sliding, head_on]))
  expect worst_of(log) == [(1, 1, -4.0, 0.125)]
}

test "beside a gentle touch, a fast one counts for speed and as a blow exactly if it's a tonne" (
  millimeters: u8,
  tenths: u8,
) {
  ramming = Boat { velocity: Vector(-0.125, -0.3 - F64(tenths % 32) / 10.0) }
  gentle = Touch {
    ..touch_at(-4.0, surface: :hull),
    overlap: Overlap { outward: Vector(1.0, 0.0), depth: 0.01 },
  }

  depth = F64(millimeters % 64) / 1000.0
  head_on = Touch { ..gentle, overlap: Overlap { outward: Vector(0.0, 1.0), depth } }
  var log = ContactLog()
  for tick in 0..50 { log.note(tick, Boat {}, [touch_at(-5.0, surface: :hull)]) }
  log.note(50, ramming, each([head_on, gentle], [gentle, head_on]))

  is_heavy = head_on.force(ramming).push.length() / 9.81 >= 1000.0
  expect log.all.map(contact => (contact.tick, contact.speed))
    == if is_heavy { [(0, 0.0), (50, -ramming.velocity.y)] } else { [(0, 0.125)] }
}
