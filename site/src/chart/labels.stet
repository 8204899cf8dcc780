// Keeps labels in sight, and off the boat, a contact's ring and each other.
import ../rules/shape { Shape }
import ../rules/vector { Vector }
import ./camera { Frame }

pub const ring_radius = 0.75

// A label that's pinned only moves to stay in sight.
pub data Label { center: Vector, size: Vector, is_pinned: Bool = false }

// It's just above or below the ring, on the side that the push comes from, which is away from her.
pub fn Label.at_ring(ring: Vector, push: Vector, size: Vector) -> Label {
  offset = ring_radius + size.y * 0.7
  center = ring + Vector(0.0, if push.y < 0.0 { offset } else { -offset })
  Label { center, size, is_pinned: true }
}

pub fn Label.nearest_to(self, point: Vector) -> Vector { within(point, @center, @size) }

// Earlier labels get the places that they want, and later ones move up or down to the nearest gap.
// If there's none, they go to the chart's edge. Only a pinned one may be near the ring.
pub fn spread(wanted: [Label], frame: Frame, avoid: Shape, ring: Vector? = none) -> List<Label> {
  claim result.size == wanted.size

  var placed = List<Label>()
  for label in wanted {
    if label.is_pinned {
      placed.push(label.shifted(0, frame))
      continue
    }

    choices = label.column(frame, ring)
    var free = choices.filter(choice => choice.is_clear_of(placed))
    if free.is_empty() {
      free = [-frame.width, frame.width]
        .flat_map(
          aside => Label { ..label, center: label.center + Vector(aside, 0.0) }.column(frame, ring)
        )
        .filter(choice => choice.is_clear_of(placed))
    }

    // It's better to lie over the boat than over another label.
    placed.push(
      free.first_where(choice => not choice.covers(avoid)) else free.first() else choices[0]
    )
  }

  placed
}

// The places above and below this one, nearest first. A chart is over a dozen labels high, so a
// ring can't rule them all out.
fn Label.column(self, frame: Frame, ring: Vector?) -> List<Label> {
  List
    .filled_by(25, attempt => @shifted(attempt, frame))
    .filter(choice => not (ring is some(center) and choice.crowds(center)))
}

// The attempts go a row down, a row up, two rows down, and so on.
fn Label.shifted(self, attempt: Int, frame: Frame) -> Label {
  rows = if attempt % 2 == 1 { (attempt + 1) / 2 } else { -attempt / 2 }
  moved = @center + Vector(0.0, F64(rows) * @size.y * 1.1)
  Label { ..self, center: within(moved, frame.center, Vector(frame.width, frame.height()) - @size) }
}

fn Label.is_clear_of(self, others: [Label]) -> Bool { not others.any(other => @overlaps(other)) }

fn Label.overlaps(self, other: Label) -> Bool {
  (gap, needed) = (@center - other.center, (@size + other.size) / 2.0)
  gap.x.abs() < needed.x and gap.y.abs() < needed.y
}

// Whether it could be taken for the ring's own label.
fn Label.crowds(self, ring: Vector) -> Bool {
  (@nearest_to(ring) - ring).length() < ring_radius + @size.y
}

fn Label.covers(self, outline: Shape) -> Bool {
  [-0.4, 0.0, 0.4].any(
    share => outline.overlap(@center + Vector(@size.x * share, 0.0), radius: @size.y * 0.7)
      is not none
  )
}

fn within(point: Vector, center: Vector, size: Vector) -> Vector {
  (low, high) = (center - size / 2.0, center + size / 2.0)
  Vector(point.x.clamp(low.x, high.x), point.y.clamp(low.y, high.y))
}
