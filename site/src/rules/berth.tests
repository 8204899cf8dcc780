const port_side_to = Berth { side: :port, required: [] }
const starboard_side_to = Berth { side: :starboard, required: [] }

fn holds_pointing_east(x: F64, y: F64) -> Bool {
  port_side_to.holds(Boat { position: Vector(x, y) })
}

// She's 10 m by 3.4 m. At y = 1.65 she's pressed against the quay, and at -10 she's ashore.
test holds_pointing_east {
  1.999, 2.2  => true
  2.001, 2.2  => false
  -1.999, 2.2 => true
  -2.001, 2.2 => false
  0.0, 2.899  => true
  0.0, 2.901  => false
  0.0, 1.65   => true
  0.0, -10.0  => false
}

test "at a slant, she leaves the box as her first corner crosses any of its open sides" {
  for degrees in -12..=12 {
    for (berth, other, turn) in [
      (port_side_to, starboard_side_to, 0),
      (starboard_side_to, port_side_to, 180),
    ] {
      angle = F64(degrees + turn).to_radians()
      offsets = hull.outline.corners.map(
        spot => Vector.toward(spot.y.atan2(spot.x) + angle) * spot.length()
      )
      east = offsets.map(offset => offset.x).sorted()
      south = offsets.map(offset => offset.y).sorted()
      furthest_out = 4.6 - south[south.size - 1]
      for (edge, outward) in [
        (Vector(7.0 - east[east.size - 1], furthest_out - 0.1), Vector(0.001, 0.0)),
        (Vector(-7.0 - east[0], furthest_out - 0.1), Vector(-0.001, 0.0)),
        (Vector(0.0, furthest_out), Vector(0.0, 0.001)),
      ] {
        inside = Boat { position: edge - outward, heading: Vector.toward(angle) }
        expect berth.holds(inside) and not other.holds(inside)
        expect not berth.holds(Boat { ..inside, position: edge + outward })
      }
    }
  }
}

test "she's still up to 0.2 knots, whichever way she drifts" {
  for degrees in 0..360 by 15 {
    one_knot = Vector.toward(F64(degrees).to_radians()) * 0.51444
    expect is_still(Boat { velocity: one_knot * 0.199 })
    expect not is_still(Boat { velocity: one_knot * 0.201 })
  }
}

test "she's still until her swing moves her ends at 0.2 knots, with or without way on" {
  velocity = Vector(each(0.0, 0.1), 0.0)
  direction = each(-1.0, 1.0)
  expect is_still(Boat { velocity, spin: 0.0194 * direction })
  expect not is_still(Boat { velocity, spin: 0.0195 * direction })
}
