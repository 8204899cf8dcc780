// The boats. Each hull is drawn from the same outline that contacts are found with.
import ../rules/berth
import ../rules/boat { Boat }
import ../rules/harbor { Neighbor }
import ../rules/helm { Helm }
import ../rules/hull
import ../rules/vector { Vector }
import ../rules/world { World }
import ./svg

const outline = svg.points(hull.outline.corners)
const rudder_post = svg.point(helm.rudder_spot)

pub view Escort(world: World) {
  <Shadow boat={world.boat}/>
  <g class="escort" transform={svg.place(world.boat.position, facing: world.boat.heading)}>
    <Wash helm={world.helm} tick={world.tick}/>
    <path
      class="rudder"
      d="M0 0h-1"
      transform="translate({rudder_post}) rotate({-world.helm.rudder_degrees})"
    />
    for i, spot in world.fenders.spots() key i {
      <ellipse
        class="fender"
        cx={spot.x}
        cy={spot.y}
        rx={world.fenders.radius() * 1.5}
        ry={world.fenders.radius()}
      />
    }
    <polygon class="topsides" points={outline} fill="#fbf8f1"/>
    <polygon points={outline} fill="#d6a970" transform="scale(0.94 0.85)"/>
    <path
      class="planks"
      d="M-4.6 -1H2.9M-4.6 -.6H3.8M-4.6 -.2H4.4M-4.6 .2H4.4M-4.6 .6H3.8M-4.6 1H2.9"
    />
    <rect x="-3.9" y="-0.55" width="1.3" height="1.1" rx="0.1" fill="#b98a52"/>
    <Wheelhouse color="#f2622e"/>
    <Flag world={world}/>
    if world.exercise == :lesson(:homecoming) { <SleepingSwimmer/> }
  </g>
}

pub view Moored(neighbor: Neighbor) {
  live at = neighbor.boat.position

  <Shadow boat={neighbor.boat}/>
  for end in [-1, 1] {
    cleat = @at + Vector(F64(end) * 4.0, -0.6)
    bollard = berth.bollard_near(@at.x + F64(end) * 6.5)
    <polyline class="warps" points={svg.points([cleat, bollard])}/>
  }
  <path class="old-fenders" d="M-2.2 -1.88h.2M1.6 -1.88h.2" transform={svg.place(@at)}/>
  <g transform={svg.place(@at, facing: neighbor.boat.heading)}>
    <polygon class="topsides" points={outline} fill="#2b4560"/>
    <polygon points={outline} fill="#8fa3ad" transform="scale(0.94 0.85)"/>
    <Wheelhouse color="#dde3e4"/>
  </g>
  <text class="name" x={@at.x - neighbor.boat.heading.x * 2.9} y={@at.y + 0.2}>
    {neighbor.name}
  </text>
}

view Shadow(boat: Boat) {
  <polygon
    class="shadow"
    points={outline}
    transform={svg.place(boat.position + Vector(0.2, 0.35), facing: boat.heading)}
  />
}

view Wheelhouse(color: Literal) {
  <path fill="#1d3547" d="M-1.1 -1.1H1.6Q2.5 0 1.6 1.1H-1.1z"/>
  <path fill={color} d="M-1.2 -.98H1.2Q1.9 0 1.2 .98H-1.2z"/>
  <circle cx="0.6" r="0.32" fill="#fbf8f1"/>
  <rect x="2.7" y="-0.3" width="0.6" height="0.6" rx="0.1" fill="#1d3547" opacity="0.7"/>
}

view SleepingSwimmer() {
  <rect x="-4.2" y="-1.3" width="1.7" height="0.62" rx="0.3" fill="#1f9d9a"/>
  <circle cx="-2.4" cy="-1" r="0.19" fill="#f0b999"/>
  <path d="M-2.4 -1.2a.2 .2 0 0 1 0 .4z" fill="#ff3d9a"/>
}

// An escort boat flies flag Alpha. It streams with the wind that's felt aboard.
view Flag(world: World) {
  live wind = world.setup.weather.wind_at(world.tick) - world.boat.velocity
  live felt = @wind.turned_back(world.boat.heading) - Vector(0.6, 0.0)

  <g transform={svg.place(Vector(-0.6, 0.0), facing: @felt)}>
    <path fill="#fff" d="M0 -.28h.5v.56h-.5z"/>
    <path fill="#1c4fd1" d="M.5 -.28h.6l-.28 .28l.28 .28h-.6z"/>
    <circle r="0.09" fill="#1d3547"/>
  </g>
}

// Going ahead, the rudder steers the foam. Going astern, it boils out on the starboard side.
view Wash(helm: Helm, tick: Int) {
  live strength = (helm.thrust.abs() / 1500.0).sqrt()
  live jet = if helm.thrust > 0.0 {
    -Vector.toward(-helm.rudder_degrees.to_radians())
  } else {
    Vector(0.6, 0.9)
  }

  if helm.thrust == 0.0 { return }
  for bubble in 0..18 {
    age = (F64(tick) / 70.0 + F64(bubble) / 18.0) % 1.0
    scatter = @jet.quarter_turn() * (F64(bubble * 7 % 5) - 2.0) * 0.35 * age
    at = Vector(-4.7, 0.0) + @jet * age * (2.0 + 2.5 * @strength) + scatter
    <circle
      cx={at.x}
      cy={at.y}
      r={0.15 + age * 0.4}
      fill="#fff"
      opacity={(1.0 - age) * 0.45 * @strength}
    />
  }
}
