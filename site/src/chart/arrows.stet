// The forces on the boat, each drawn from the place where it acts.
import ../rules/contacts { Contact }
import ../rules/hull
import ../rules/vector { Vector }
import ../rules/world { World }
import ../state/layout
import ../words/readings { Reading }
import ./camera { Frame }
import ./labels { Label }
import ./marks { ContactMark }
import ./svg

// A smaller force than this would only be clutter.
const least_kilograms = 3

// A contact that's being shown gets a ring, with the label of its own force beside it.
pub view Arrows(world: World, frame: Frame, contact: Contact? = none) {
  live ring = contact.map(it => world.boat.on_chart(it.spot))
  live own = contact.map(it => it.surface.source(it.part))

  // The contact's own force is shown however light it is, and comes first so as to get its place.
  live shown = readings.of(world)
    .filter(reading => reading.kilograms >= least_kilograms or reading.force.source == @own)
    .sorted_by(reading => reading.force.source != @own)

  // A label keeps one size on the screen, however much of the harbor is showing.
  live label_height = frame.width / layout.labels_across
  live wanted = @shown.map(reading => {
    label = label_for(reading, @label_height)
    if @ring is some(ring) and reading.force.source == @own {
      Label.at_ring(ring, reading.force.push, label.size)
    } else {
      label
    }
  })

  // They stay a little inside the chart's edge, where a caption or a button may begin.
  live inside = Frame { ..frame, width: frame.width * 0.99 }
  live tags = labels.spread(@wanted, @inside, hull.outline_of(world.boat), ring: @ring)

  if @ring is some(ring) { <ContactMark at={ring}/> }
  for i, reading in @shown { <Leader reading={reading} label={@tags[i]}/> }
  for reading in @shown { <Arrow reading={reading}/> }
  for i, reading in @shown { <Tag reading={reading} label={@tags[i]}/> }
}

// A crash is a thousand times a breeze, so an arrow grows as the square root of its force.
fn length_of(reading: Reading) -> F64 { (reading.force.push.length().sqrt() / 8.0).clamp(0.8, 7.0) }

fn tip_of(reading: Reading) -> Vector {
  reading.force.at + reading.force.push.unit() * length_of(reading)
}

fn caption_of(reading: Reading) -> Text { "{reading.name} {reading.kilograms.with_commas()} kg" }

// A label would like to sit just beyond its arrow's tip.
fn label_for(reading: Reading, height: F64) -> Label {
  size = Vector(F64(caption_of(reading).size) * 0.35 + 0.6, 1.0) * height
  direction = reading.force.push.unit()
  beyond = Vector(direction.x * size.x, direction.y * size.y) / 2.0 + direction * 0.2
  Label { center: tip_of(reading) + beyond, size }
}

view Arrow(reading: Reading) {
  live neck = (length_of(reading) - 0.6).round_to(2)

  <path
    class="arrow"
    data-force={reading.name}
    d="M0 -.1H{@neck}v-.22l.6 .32l-.6 .32v-.22H0a.17 .17 0 1 1 0 -.2z"
    fill={readings.color_of(reading.force.source)}
    transform={svg.place(reading.force.at, facing: reading.force.push)}
  />
}

view Leader(reading: Reading, label: Label) {
  live start = if label.is_pinned { reading.force.at } else { tip_of(reading) }

  <polyline
    class="leader"
    points={svg.points([@start, label.nearest_to(@start)])}
    stroke={readings.color_of(reading.force.source)}
  />
}

view Tag(reading: Reading, label: Label) {
  live color = readings.color_of(reading.force.source)
  live corner = label.center - label.size / 2.0

  <g class="tag">
    <rect
      x={@corner.x}
      y={@corner.y}
      width={label.size.x}
      height={label.size.y}
      rx={label.size.y / 3.0}
    />
    <text
      x={label.center.x}
      y={label.center.y + label.size.y * 0.22}
      font-size={label.size.y * 0.62}
      fill={@color}
    >
      {caption_of(reading)}
    </text>
  </g>
}
