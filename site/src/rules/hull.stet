// The hull's outline, and the fenders that hang from it. She's ten meters long.
import ./boat { Boat, Side }
import ./shape { Shape }
import ./units { ticks_per_second }
import ./vector { Vector }

const starboard_rail: List<Vector> = [
  Vector(4.55, 0.5), Vector(3.8, 1.0), Vector(2.9, 1.38), Vector(1.8, 1.62),
  Vector(0.5, 1.7), Vector(-2.5, 1.7), Vector(-4.0, 1.62), Vector(-5.0, 1.48),
]

pub const outline = Shape(
  [Vector(5.0, 0.0)]
    + starboard_rail
    + starboard_rail.reversed().map(spot => Vector(spot.x, -spot.y))
)

// No part of her, with her fenders out, is further than this from her middle.
pub const reach = 5.3

pub fn outline_of(boat: Boat) -> Shape { Shape(outline.corners.map(spot => boat.on_chart(spot))) }

pub type Part = bow | midships | stern

pub fn part_at(spot: Vector) -> Part {
  claim (result == :bow) == (spot.x > 1.5) and (result == :stern) == (spot.x < -2.5)

  if spot.x > 1.5 { :bow } else if spot.x < -2.5 { :stern } else { :midships }
}

const fender_radius = 0.23
const fender_hooks = [Vector(2.3, 1.51), Vector(-0.8, 1.7), Vector(-3.9, 1.63)]
const hanging_ticks = 2 * ticks_per_second

// She carries one set, so the crew have to choose a side.
pub data Fenders { side: Side? = none, ticks_out: Int = 0 }

pub fn Fenders.hung_on(self, side: Side?) -> Fenders {
  if side == @side { self } else { Fenders { side } }
}

pub fn Fenders.after_tick(self) -> Fenders {
  Fenders { ..self, ticks_out: min(@ticks_out + 1, hanging_ticks) }
}

pub fn Fenders.are_out(self) -> Bool { @ticks_out == hanging_ticks }

// Fenders reach their full size gradually. So it's too late to hang them as she hits, and hanging
// them against the quay eases her off it.
pub fn Fenders.radius(self) -> F64 { fender_radius * F64(@ticks_out) / hanging_ticks }

// The center of each fender, as seen from aboard.
pub fn Fenders.spots(self) -> List<Vector> {
  side = @side else return []
  fender_hooks.map(hook => Vector(hook.x, (hook.y + @radius()) * side.sign))
}
