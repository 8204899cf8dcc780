// Which forces the chart shows, and where each one's arrow and label go.
import ../rules/contacts { Contact }
import ../rules/hull
import ../rules/vector { Vector }
import ../rules/world { World }
import ../words/readings { Reading }
import ./camera { Frame }
import ./labels { Label, Ring }

// A smaller force than this would only be clutter.
const least_kilograms = 3

// A dotted line joins the label to `anchor`.
pub data Callout { reading: Reading, label: Label, anchor: Vector }

// The contact's own force is shown however light it is.
pub fn of(world: World, frame: Frame, label_height: F64, contact: Contact?) -> List<Callout> {
  // Labels stay a little inside the chart's edge, where a caption or a button may begin.
  inside = Frame { ..frame, width: frame.width * 0.99 }
  source = contact.map(it => it.surface.source(it.part))
  all = readings.of(world)

  var shown = List<Callout>(), ring: Ring? = none
  if contact is some(frozen) {
    center = world.boat.on_chart(frozen.spot)
    own = all
      .first_where(it => it.force.source == source)
      .map(it => at_ring(it, center, label_height, inside))
    ring = Ring { center, label: own?.label }
    if own is some(callout) { shown.push(callout) }
  }

  others = all.filter(it => it.kilograms >= least_kilograms and it.force.source != source)
  wanted = others.map(reading => label_at_tip(reading, label_height))
  for index, label in labels.spread(wanted, inside, hull.outline_of(world.boat), ring: ring) {
    shown.push(Callout { reading: others[index], label, anchor: tip_of(others[index]) })
  }

  shown
}

fn at_ring(reading: Reading, center: Vector, height: F64, frame: Frame) -> Callout {
  label = Label.at_ring(center, reading.force.push, label_size(reading, height), frame)
  Callout { reading, label, anchor: reading.force.at }
}

// A label would like to sit just beyond its arrow's tip.
fn label_at_tip(reading: Reading, height: F64) -> Label {
  size = label_size(reading, height)
  direction = reading.force.push.unit()
  beyond = Vector(direction.x * size.x, direction.y * size.y) / 2.0 + direction * 0.2
  Label { center: tip_of(reading) + beyond, size }
}

fn label_size(reading: Reading, height: F64) -> Vector {
  Vector(F64(caption_of(reading).size) * 0.35 + 0.6, 1.0) * height
}

// A crash is a thousand times a breeze, so an arrow grows as the square root of its force.
pub fn length_of(reading: Reading) -> F64 {
  (reading.force.push.length().sqrt() / 8.0).clamp(0.8, 7.0)
}

fn tip_of(reading: Reading) -> Vector {
  reading.force.at + reading.force.push.unit() * length_of(reading)
}

pub fn caption_of(reading: Reading) -> Text {
  "{reading.name} {reading.kilograms.with_commas()} kg"
}
