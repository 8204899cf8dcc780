// What the debrief adds to the chart.
import ../rules/approaches { Fix }
import ../rules/vector { Vector }
import ./svg

pub view Track(track: [Fix]) {
  <polyline class="track" points={svg.points(track.map(fix => fix.boat.position))}/>
}

pub view ContactMark(at: Vector) {
  <circle class="contact-mark" cx={at.x} cy={at.y} r="0.75"/>
}
