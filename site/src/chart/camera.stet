// Which part of the harbor the chart shows.
import ../rules/boat { Boat }
import ../rules/vector { Vector }

const aspect = 1.45
const boat_margin = 8.0
const quay_shown = 6.5
const closest_width = 27.0

pub data Frame { center: Vector, width: F64 }

pub fn Frame.height(self) -> F64 { @width / aspect }
pub fn Frame.corner(self) -> Vector { @center - Vector(@width, @height()) / 2.0 }

// This closes in as she arrives.
pub fn following(boat: Boat) -> Frame { showing([boat.position]) }

// Has room for the berth, and for the boat in each of these positions.
pub fn showing(positions: [Vector]) -> Frame {
  var left = -closest_width / 2.0, right = closest_width / 2.0, bottom = 0.0
  for position in positions {
    left = min(left, position.x - boat_margin)
    right = max(right, position.x + boat_margin)
    bottom = max(bottom, position.y + boat_margin)
  }

  width = max(right - left, (quay_shown + bottom) * aspect)
  Frame { center: Vector((left + right) / 2.0, width / aspect / 2.0 - quay_shown), width }
}

// This leaves room all round her for the forces and their labels.
pub fn close_up(boat: Boat) -> Frame { Frame { center: boat.position, width: 25.0 } }
