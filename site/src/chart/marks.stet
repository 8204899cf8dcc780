// What the debrief adds to the chart.
import ../rules/approaches { Fix }
import ../rules/hull
import ../rules/units { ticks_per_second }
import ../rules/vector { Vector }
import ./labels
import ./svg

// Her outline is left behind every so often, which shows how she turned and slowed.
const ghost_ticks = 12 * ticks_per_second

pub view Track(track: [Fix]) {
  for fix in track.filter(it => it.tick % ghost_ticks == 0) key fix.tick {
    <polygon class="ghost-hull" points={svg.points(hull.outline_of(fix.boat).corners)}/>
  }
  <polyline class="track" points={svg.points(track.map(fix => fix.boat.position))}/>
}

pub view ContactMark(at: Vector) {
  <circle class="contact-mark" cx={at.x} cy={at.y} r={labels.ring_radius}/>
}
