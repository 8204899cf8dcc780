// The water, the quay and the air. Whatever moves here follows the world's clock, so it freezes
// when the boat does.
import ../rules/berth
import ../rules/units
import ../rules/vector { Vector }
import ../rules/weather { Weather }
import ./svg

pub view Water(weather: Weather, tick: Int) {
  live drift = (weather.current + Vector(0.05, 0.02)) * units.seconds(tick)

  <defs>
    <linearGradient id="depths" gradientUnits="userSpaceOnUse" x1="0" y1="0" x2="0" y2="36">
      <stop offset="0" stop-color="#1f7f8c"/>
      <stop offset="0.35" stop-color="#16657d"/>
      <stop offset="1" stop-color="#0d3f5e"/>
    </linearGradient>
    <pattern
      id="ripples"
      width="13"
      height="9"
      patternUnits="userSpaceOnUse"
      patternTransform={svg.place(@drift)}
    >
      <path class="ripple" d="M1 1.5q.4 .3 .8 0q.4 .3 .8 0M7.5 3q.4 .3 .8 0q.4 .3 .8 0q.4 .3 .8 0"/>
      <path class="ripple" d="M3.4 6.2q.4 .3 .8 0q.4 .3 .8 0M10.6 7.8q.4 .3 .8 0"/>
    </pattern>
    <pattern
      id="stream"
      width="9"
      height="7"
      patternUnits="userSpaceOnUse"
      patternTransform={svg.place(@drift, facing: weather.current)}
    >
      <path
        class="stream"
        d="M1 1l.4 .4l-.4 .4m.5 -.8l.4 .4l-.4 .4M5.5 4.5l.4 .4l-.4 .4m.5 -.8l.4 .4l-.4 .4"
      />
    </pattern>
  </defs>
  <rect x="-150" width="300" height="150" fill="url(#depths)"/>
  <rect x="-150" width="300" height="150" fill="url(#ripples)"/>
  if weather.current != Vector {} {
    <rect x="-150" width="300" height="150" fill="url(#stream)"/>
  }
}

pub view Breeze(weather: Weather, tick: Int) {
  // At the wind's real speed the streaks would be a distraction.
  live drift = weather.wind * units.seconds(tick) * 0.4

  if weather.wind == Vector {} { return }
  <pattern
    id="breeze"
    width="17"
    height="14"
    patternUnits="userSpaceOnUse"
    patternTransform={svg.place(@drift, facing: weather.wind)}
  >
    <path class="streak" d="M1 2h2.6l-.35 -.16M1.6 2.3h1.3M9.5 9h2.6l-.35 -.16M10.1 9.3h1.3"/>
  </pattern>
  <rect x="-150" y="-50" width="300" height="200" fill="url(#breeze)"/>
}

pub view Quay() {
  <pattern id="setts" width="2.4" height="1.4" patternUnits="userSpaceOnUse">
    <rect width="2.4" height="1.4" fill="#cbbfa8"/>
    <path fill="#d1c6b0" d="M0 0h1.2v.7h-1.2zM.6 .7h1.2v.7h-1.2z"/>
    <path class="joint" d="M0 .02h2.4M0 .7h2.4M.02 0v.7M1.2 0v.7M.6 .7v.7M1.8 .7v.7"/>
  </pattern>
  <rect class="shade" x="-150" width="300" height="0.55"/>
  <rect x="-150" y="-50" width="300" height="50" fill="url(#setts)"/>
  <rect x="-150" y="-1.3" width="300" height="1.3" fill="#8f897c"/>
  <path class="coping" d="M-150 -.66H150"/>
  for place in -12..12 {
    <g transform={svg.place(berth.bollard_near(5.0 * F64(place)))}>
      <circle class="shade" cx="0.08" cy="0.12" r="0.3"/>
      <circle r="0.29" fill="#2b3138"/>
      <circle cx="-0.05" cy="-0.05" r="0.15" fill="#56606b"/>
    </g>
  }
  <Shed x={-44.0} width={12.0} color="#6f8794" name="LIFEBOAT"/>
  <Shed x={-27.0} width={13.0} color="#b5654a" name="FISH MARKET"/>
  <Shed x={-4.5} width={9.0} color="#52707f" name="HARBOR OFFICE"/>
  <Shed x={13.0} width={8.0} color="#5f8a6c" name="TEA & CHIPS"/>
  <Shed x={27.0} width={14.0} color="#b5654a" name="CHANDLERY"/>
  for x in [-31, -11, 8, 23] { <Clutter x={F64(x)}/> }
}

view Shed(x: F64, width: F64, color: Literal, name: Str) {
  <g transform={svg.place(Vector(x, -9.6))}>
    <rect class="shade" x="0.3" y="0.45" width={width} height="5.4"/>
    <rect width={width} height="5.4" fill={color}/>
    <path class="roof-ribs" d="M.2 2.7H{width}"/>
    <rect width={width} height="2.7" fill="#fff" opacity="0.16"/>
    <text class="sign" x={width / 2.0} y="4.65">{name}</text>
  </g>
}

// Fish boxes, a life ring and a coil of rope.
view Clutter(x: F64) {
  <g transform={svg.place(Vector(x, -3.6))}>
    <rect class="box" width="1.1" height="0.75" rx="0.08" fill="#4f86b0" transform="rotate(-8)"/>
    <rect class="box" x="0.4" y="-0.95" width="1.1" height="0.75" rx="0.08" fill="#d9a441"/>
    <circle cx="2.3" cy="-0.3" r="0.3" class="ring" stroke="#f6f1e7"/>
    <circle cx="2.3" cy="-0.3" r="0.3" class="ring" stroke="#df5638" stroke-dasharray="0.236"/>
    <circle cx="-0.8" cy="-0.2" r="0.34" class="coil"/>
    <circle cx="-0.8" cy="-0.2" r="0.19" class="coil"/>
  </g>
}
