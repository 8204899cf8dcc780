// Text for SVG attributes. The chart's unit is the meter.
import ../rules/vector { Vector }

pub fn point(at: Vector) -> Text { "{at.x.round_to(3)} {at.y.round_to(3)}" }

pub fn points(corners: [Vector]) -> Text { corners.map(point).join(", ") }

// Moves a drawing that's made at the origin, facing right.
pub fn place(at: Vector, facing: Vector = Vector { x: 1.0 }) -> Text {
  "translate({point(at)}) rotate({facing.degrees().round_to(2)})"
}
