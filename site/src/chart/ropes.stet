// The mooring lines, and the crew who work them.
import ../rules/lines { Lead, Line }
import ../rules/vector { Vector }
import ../rules/world { World }
import ./svg

pub view Ropes(world: World) {
  for line in Line.all {
    <BollardTag line={line} lead={world.lead(line)}/>
    <Rope line={line} state={world.state(line)} lead={world.lead(line)}/>
  }
  <Hand world={world} x={3.2} line={:bow}/>
  <Hand world={world} x={-3.5} line={:stern}/>
}

// The number is the line's key. It lights up when the bollard is within a throw.
view BollardTag(line: Line, lead: Lead) {
  <g
    class="bollard-tag"
    class.in-range={lead.is_in_range()}
    transform={svg.place(lead.bollard - Vector(0.0, 1.05))}
  >
    <circle r="0.48"/>
    <text y="0.23">"{Int(line) + 1}"</text>
  </g>
}

view Rope(line: Line, state: lines.State, lead: Lead) {
  if state.rope(lead) is some(rope) {
    <g
      class="rope {line.name}"
      class.taut={rope.is_taut()}
      class.fast={state is :fast(_)}
      class.straining={rope.tension() > lines.breaking_load / 2.0}
    >
      <Strand path={curve(lead.cleat, lead.bollard, rope.slack())}/>
      <circle cx={lead.bollard.x} cy={lead.bollard.y} r="0.3"/>
    </g>
  } else if state is :flying(ticks_left) {
    flown = 1.0 - F64(ticks_left) / lines.flight_ticks
    reach = min(lead.distance(), lines.throwing_range) * flown
    <g class="rope {line.name}">
      <Strand path={curve(lead.cleat, lead.cleat + lead.span().unit() * reach, 0.6)}/>
    </g>
  } else {
    <circle class="coil" cx={lead.cleat.x} cy={lead.cleat.y} r="0.14"/>
  }
}

view Strand(path: Str) {
  <path class="edge" d={path}/>
  <path class="core" d={path}/>
}

// A taut rope is straight, and a slack one snakes more the slacker it is.
fn curve(from: Vector, to: Vector, slack: F64) -> Text {
  span = to - from
  bulge = span.unit().quarter_turn() * min((slack * span.length()).sqrt(), 2.5)
  "M{svg.point(from)} C{svg.points([from + span / 3.0 + bulge, to - span / 3.0 - bulge, to])}"
}

// One of the crew, who stands on the side toward the quay and watches a bollard.
view Hand(world: World, x: F64, line: Line) {
  live at =
    world.boat.on_chart(Vector(x, world.berth().side.sign * if x > 0.0 { 0.55 } else { 1.0 }))

  <g transform={svg.place(@at, facing: world.berth().bollard(line) - @at)}>
    <path class="oilskin" d="M.3 -.26L0 -.24V.24L.3 .26"/>
    <circle r="0.16" fill="#3a2a22"/>
  </g>
}

expect curve(Vector {}, Vector(3.0, 0.0), 0.0) == "M0 0 C1 0, 2 0, 3 0"
expect curve(Vector {}, Vector(3.0, 0.0), 0.75) == "M0 0 C1 1.5, 2 -1.5, 3 0"
