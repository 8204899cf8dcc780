// Keeps labels in sight, and off the boat, a contact's ring and each other.
import ../rules/shape { Shape }
import ../rules/vector { Vector }
import ./camera { Frame }

pub const ring_radius = 0.75

// A label looks for a gap this many rows above and below the place that it wants, which is about
// half the height of the tallest chart.
const rows_searched = 12

// Nearest first: its own row, one down, one up, two down, and so on.
const row_offsets: List<Int> =
  [0] + List.filled_by(rows_searched, i => i + 1).flat_map(rows => [rows, -rows])

pub data Label { center: Vector, size: Vector }

pub fn Label.nearest_to(self, point: Vector) -> Vector { within(point, @center, @size) }

// The mark on a frozen contact. It has no label if the touch is too light to be among the forces.
pub data Ring { center: Vector, label: Label? = none }

// It's just above or below the ring, on the side that the push comes from, which is away from her.
pub fn Label.at_ring(ring: Vector, push: Vector, size: Vector, frame: Frame) -> Label {
  offset = ring_radius + size.y * 0.7
  center = ring + Vector(0.0, if push.y < 0.0 { offset } else { -offset })
  Label { center, size }.kept_in(frame)
}

// Earlier labels get the places that they want, and later ones move up or down to the nearest gap.
// If there's none, they go to the chart's edge. They all keep away from the ring and its label.
pub fn spread(wanted: [Label], frame: Frame, avoid: Shape, ring: Ring? = none) -> List<Label> {
  claim result.size == wanted.size

  var taken: List<Label> = if ring?.label is some(own) { [own] } else { [] }
  first = taken.size
  for label in wanted {
    column = label.column(frame, ring)
    gap = best_gap(column, taken, avoid)
      else best_gap(label.edge_columns(frame, ring), taken, avoid)

    // On a chart that's full, it has to lie over another label.
    taken.push(gap else column[0])
  }

  taken[first..]
}

// The first of these places that's clear of the other labels, and if possible of the boat too.
fn best_gap(places: [Label], taken: [Label], avoid: Shape) -> Label? {
  gaps = places.filter(place => place.is_clear_of(taken))
  gaps.first_where(gap => not gap.covers(avoid)) else gaps.first()
}

// The places above and below this one that leave the ring alone, nearest first. A chart is over a
// dozen labels high, so a ring can't rule them all out.
fn Label.column(self, frame: Frame, ring: Ring?) -> List<Label> {
  row_offsets
    .map(rows => @moved_by(Vector(0.0, F64(rows) * @size.y * 1.1)).kept_in(frame))
    .filter(place => not (ring is some(mark) and place.crowds(mark.center)))
}

// The same at the chart's left edge, and then at its right.
fn Label.edge_columns(self, frame: Frame, ring: Ring?) -> List<Label> {
  [-frame.width, frame.width].flat_map(aside => @moved_by(Vector(aside, 0.0)).column(frame, ring))
}

fn Label.moved_by(self, offset: Vector) -> Label { Label { ..self, center: @center + offset } }

fn Label.kept_in(self, frame: Frame) -> Label {
  Label {
    ..self,
    center: within(@center, frame.center, Vector(frame.width, frame.height()) - @size),
  }
}

fn Label.is_clear_of(self, others: [Label]) -> Bool { not others.any(other => @overlaps(other)) }

fn Label.overlaps(self, other: Label) -> Bool {
  (gap, needed) = (@center - other.center, (@size + other.size) / 2.0)
  gap.x.abs() < needed.x and gap.y.abs() < needed.y
}

// Whether it could be taken for the ring's own label.
fn Label.crowds(self, ring: Vector) -> Bool {
  (@nearest_to(ring) - ring).length() < ring_radius + @size.y
}

fn Label.covers(self, outline: Shape) -> Bool {
  [-0.4, 0.0, 0.4].any(
    share => outline.overlap(@center + Vector(@size.x * share, 0.0), radius: @size.y * 0.7)
      is not none
  )
}

fn within(point: Vector, center: Vector, size: Vector) -> Vector {
  (low, high) = (center - size / 2.0, center + size / 2.0)
  Vector(point.x.clamp(low.x, high.x), point.y.clamp(low.y, high.y))
}
