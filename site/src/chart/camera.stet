// Which part of the harbor the chart shows.
import ../rules/berth
import ../rules/boat { Boat }
import ../rules/harbor
import ../rules/vector { Vector }

const aspect = 1.45
const boat_margin = 8.0
const quay_shown = 6.5
const closest_width = 27.0

pub data Frame { center: Vector, width: F64 }

pub fn Frame.height(self) -> F64 { @width / aspect }
pub fn Frame.corner(self) -> Vector { @center - Vector(@width, @height()) / 2.0 }

// Keeps both the boat and the berth in sight, and so closes in as she arrives.
pub fn following(boat: Boat) -> Frame {
  left = min(boat.position.x - boat_margin, -berth.half_length - 6.0)
  right = max(boat.position.x + boat_margin, berth.half_length + 6.0)
  height = quay_shown + boat.position.y + boat_margin
  width = max(closest_width, max(right - left, height * aspect))
  Frame { center: Vector((left + right) / 2.0, width / aspect / 2.0 - quay_shown), width }
}

// This leaves room all round her for the forces and their labels.
pub fn close_up(boat: Boat) -> Frame { Frame { center: boat.position, width: 25.0 } }

pub const whole_harbor = Frame { center: Vector(0.0, 24.0), width: 2.0 * (harbor.half_width + 6.0) }
