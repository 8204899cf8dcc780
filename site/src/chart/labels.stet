// Keeps labels in sight, and off the boat and each other.
import ../rules/shape { Shape }
import ../rules/vector { Vector }
import ./camera { Frame }

pub data Label { center: Vector, size: Vector }

pub fn Label.nearest_to(self, point: Vector) -> Vector { within(point, @center, @size) }

// Earlier labels get the places that they want, and later ones move up or down to the nearest gap.
pub fn spread(wanted: [Label], frame: Frame, avoid: Shape) -> List<Label> {
  claim result.size == wanted.size

  var placed = List<Label>()
  for label in wanted {
    choices = List.filled_by(25, attempt => label.shifted(attempt, frame))
    free = choices.filter(choice => not placed.any(other => other.overlaps(choice)))

    // It's better to lie over the boat than over another label.
    placed.push(
      free.first_where(choice => not choice.covers(avoid)) else free.first() else choices[0]
    )
  }

  placed
}

// The attempts go a row down, a row up, two rows down, and so on.
fn Label.shifted(self, attempt: Int, frame: Frame) -> Label {
  rows = if attempt % 2 == 1 { (attempt + 1) / 2 } else { -attempt / 2 }
  moved = @center + Vector(0.0, F64(rows) * @size.y * 1.1)
  Label { ..self, center: within(moved, frame.center, Vector(frame.width, frame.height()) - @size) }
}

fn Label.overlaps(self, other: Label) -> Bool {
  (gap, needed) = (@center - other.center, (@size + other.size) / 2.0)
  gap.x.abs() < needed.x and gap.y.abs() < needed.y
}

fn Label.covers(self, outline: Shape) -> Bool {
  [-0.4, 0.0, 0.4].any(
    share => outline.overlap(@center + Vector(@size.x * share, 0.0), radius: @size.y * 0.7)
      is not none
  )
}

fn within(point: Vector, center: Vector, size: Vector) -> Vector {
  (low, high) = (center - size / 2.0, center + size / 2.0)
  Vector(point.x.clamp(low.x, high.x), point.y.clamp(low.y, high.y))
}
