.topsides { stroke: #14293a; stroke-width: 0.07; stroke-linejoin: round }
.shadow { fill: #04141f47 }
.planks { stroke: #b98a52; stroke-width: 0.03 }
.rudder { stroke: #ffd166; stroke-width: 0.17; stroke-linecap: round }
.fender { fill: #fff; stroke: #1c4fd1; stroke-width: 0.08 }
.warps { stroke: #5d5546; stroke-width: 0.07; stroke-linecap: round }
.old-fenders { stroke: #222b33; stroke-width: 0.42; stroke-linecap: round }
.name { fill: #1d3547; font: italic 700 0.58px var(--font-heading); text-anchor: middle }
