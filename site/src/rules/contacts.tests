import ./shape { Overlap }

const closing = Boat { velocity: Vector(1.0, -0.25) }

fn touch_at(x: F64, surface: Surface = :fender) -> Touch {
  overlap = Overlap { outward: Vector(0.0, 1.0), depth: 0.01 }
  spot = Vector(x, -2.0)
  Touch { obstacle: "the quay", surface, at: spot, spot, overlap }
}

test "a touch that goes on is one contact, and one that comes back later is another" {
  var log = ContactLog()
  for tick in [10, 11, 12, 52, 93] { log.note(tick, closing, [touch_at(2.0)]) }
  expect log.all.map(contact => contact.tick) == [10, 93]
}

test "each part that touches is listed, and so is the hull behind a flattened fender" {
  var log = ContactLog()
  log.note(1, closing, [
    touch_at(2.0),
    touch_at(0.0),
    touch_at(-4.0),
    touch_at(2.0, surface: :hull),
  ])
  expect log.all.map(contact => (contact.part, contact.surface))
    == [(:bow, :fender), (:midships, :fender), (:stern, :fender), (:bow, :hull)]
}

test "a contact's speed counts her swing, and not her sliding along" {
  var log = ContactLog()
  log.note(1, Boat { ..closing, spin: 0.125 }, [touch_at(-4.0)])
  expect log.all[0].speed == 0.75
}

fn severity(surface: Surface, knots: F64) -> Severity {
  Contact {
    tick: 0,
    obstacle: "",
    part: :bow,
    surface,
    spot: Vector {},
    speed: knots * knot,
  }.severity()
}

expect severity(:fender, 0.5) == :kiss
expect severity(:fender, 0.51) == :bump
expect severity(:fender, 1.21) == :crash
expect severity(:hull, 0.01) == :scrape
expect severity(:hull, 0.51) == :crash
expect severity(:fender, 1.2) == :bump
expect severity(:hull, 0.5) == :scrape
