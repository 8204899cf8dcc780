.ripple, .stream, .streak, .joint, .ring, .coil { fill: none }
.ripple, .stream, .streak { stroke-linecap: round; stroke-linejoin: round }
.ripple { stroke: #ffffff1c; stroke-width: 0.07 }
.stream { stroke: #6ff0dc59; stroke-width: 0.1 }
.streak { stroke: #ffffff66; stroke-width: 0.06 }
.joint { stroke: #b9ad96; stroke-width: 0.04 }
.coping { stroke: #aaa496; stroke-width: 1.16; stroke-dasharray: 1.94 0.06 }
.shade { fill: #04141f40 }
.roof-ribs { stroke: #0000001a; stroke-width: 5.4; stroke-dasharray: 0.07 0.43 }
.box { stroke: #0000004d; stroke-width: 0.08 }
.ring { stroke-width: 0.18 }
.coil { stroke: #96784a; stroke-width: 0.1 }

.sign {
  fill: #ffffffd0;
  font: 700 0.58px var(--font-heading);
  letter-spacing: 0.12px;
  text-anchor: middle;
}
