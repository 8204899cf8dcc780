// The forces on the boat, each drawn from the place where it acts.
import ../rules/contacts { Contact }
import ../rules/world { World }
import ../state/layout
import ../words/readings { Reading }
import ./callouts { Callout, caption_of, length_of }
import ./camera { Frame }
import ./labels { Label }
import ./svg

// The force of a contact that's being shown has its label beside that contact's ring.
pub view Arrows(world: World, frame: Frame, contact: Contact? = none) {
  // A label keeps one size on the screen, however much of the harbor is showing.
  live shown = callouts.of(world, frame, frame.width / layout.labels_across, contact)

  for callout in @shown key callout.reading.name { <Leader callout={callout}/> }
  for callout in @shown key callout.reading.name { <Arrow reading={callout.reading}/> }
  for callout in @shown key callout.reading.name {
    <Tag reading={callout.reading} label={callout.label}/>
  }
}

view Arrow(reading: Reading) {
  live neck = (length_of(reading) - 0.6).round_to(2)

  <path
    class="arrow"
    data-force={reading.name}
    d="M0 -.1H{@neck}v-.22l.6 .32l-.6 .32v-.22H0a.17 .17 0 1 1 0 -.2z"
    fill={readings.color_of(reading.force.source)}
    transform={svg.place(reading.force.at, facing: reading.force.push)}
  />
}

view Leader(callout: Callout) {
  <polyline
    class="leader"
    points={svg.points([callout.anchor, callout.label.nearest_to(callout.anchor)])}
    stroke={readings.color_of(callout.reading.force.source)}
  />
}

view Tag(reading: Reading, label: Label) {
  live color = readings.color_of(reading.force.source)
  live corner = label.center - label.size / 2.0

  <g class="tag">
    <rect
      x={@corner.x}
      y={@corner.y}
      width={label.size.x}
      height={label.size.y}
      rx={label.size.y / 3.0}
    />
    <text
      x={label.center.x}
      y={label.center.y + label.size.y * 0.22}
      font-size={label.size.y * 0.62}
      fill={@color}
    >
      {caption_of(reading)}
    </text>
  </g>
}
