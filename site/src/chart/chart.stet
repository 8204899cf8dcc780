// The harbor from above.
import ../rules/approaches { Fix }
import ../rules/berth
import ../rules/hull
import ../rules/vector { Vector }
import ../rules/world { World }
import ./camera { Frame }
import ./marks { Track }
import ./ropes { Ropes }
import ./scenery
import ./svg
import ./vessels

// `children` are drawn on top of everything else.
pub view Chart(world: World, frame: Frame, track: [Fix] = [], children: view()) {
  live weather = world.setup.weather

  <svg
    class="chart"
    viewBox="{frame.corner().x} {frame.corner().y} {frame.width} {frame.height()}"
    preserveAspectRatio="xMidYMin meet"
    role="img"
    aria-label="The harbor from above"
  >
    <scenery.Water weather={@weather} tick={world.tick}/>
    <BerthBox world={world}/>
    <scenery.Quay/>
    for neighbor in world.setup.neighbors { <vessels.Moored neighbor={neighbor}/> }
    <scenery.Breeze weather={@weather} tick={world.tick}/>
    <Track track={track}/>
    <vessels.Escort world={world}/>
    <Ropes world={world}/>
    children()
  </svg>
}

// The outline inside the box shows which way she has to point.
view BerthBox(world: World) {
  <g class="berth" class.occupied={world.berth().holds(world.boat)}>
    <rect
      x={-berth.half_length}
      y={-berth.under_quay}
      width={2.0 * berth.half_length}
      height={berth.width + berth.under_quay}
      rx="0.2"
    />
    <polygon
      points={svg.points(hull.outline.corners)}
      transform={svg.place(berth.center, facing: Vector(world.berth().side.facing(), 0.0))}
    />
    if berth.distance_off(world.boat) > 9.0 { <text y="2.45">"YOUR BERTH"</text> }
  </g>
}
