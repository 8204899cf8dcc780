import ../chart/svg
import ../rules/berth { Berth }
import ../rules/boat { Boat }
import ../rules/hull
import ../rules/lines { Line }
import ../rules/vector { Vector }

// Names her sides and her lines, for somebody who has never been aboard.
pub view BoatDiagram(berth: Berth) {
  live facing = berth.side.facing()
  live lying = Boat { heading: Vector(@facing, 0.0) }

  <svg
    viewBox="-10 -5.6 20 9"
    role="img"
    aria-label="Facing the bow, port is on the left. The bow spring leads aft, and the stern spring forward."
  >
    <rect x="-10" y="-5.6" width="20" height="2.5" class="quay"/>
    <polygon points={svg.points(hull.outline_of(@lying).corners)}/>
    for line in Line.all {
      bollard = Vector(berth.bollard(line).x, -3.6)
      <polyline points={svg.points([@lying.on_chart(line.cleat_on(berth.side)), bollard])}/>
      <circle cx={bollard.x} cy={bollard.y} r="0.22"/>
      <text class="rope-name" x={bollard.x} y="-4.3">"{Int(line) + 1} {line.label}"</text>
    }
    <text x={-0.6 * @facing} y={0.22 - 0.87 * @facing}>"port side"</text>
    <text x={-0.6 * @facing} y={0.22 + 0.87 * @facing}>"starboard side"</text>
    <text x={6.3 * @facing} y="0.25">"bow"</text>
    <text x={-6.4 * @facing} y="0.25">"stern"</text>
  </svg>
}
