.rope { fill: none; stroke: #f5ecd7; stroke-width: 0.08; stroke-linecap: round }
.rope .edge { stroke: #2a2118b0; stroke-width: 0.16 }
.rope.fast.taut { stroke: #ffc233; stroke-width: 0.11 }
.rope.fast.straining { stroke: #ff5d47 }
.coil { fill: #1d3547; stroke: #f5ecd7; stroke-width: 0.09 }
.oilskin { fill: none; stroke: #ffe14d; stroke-width: 0.24; stroke-linecap: round; stroke-linejoin: round }

.bollard-tag circle { fill: #5c5a52 }
.bollard-tag text { fill: #fff; font: 700 0.65px var(--font-sans); text-anchor: middle }
.bollard-tag.in-range circle { fill: #0c8a4a; stroke: #fff; stroke-width: 0.08 }
