.arrow { stroke: #081824; stroke-width: 0.1; stroke-linejoin: round; paint-order: stroke }
.tag polyline { stroke-width: 0.04; stroke-dasharray: 0.1 }
.tag rect { fill: #081824d9 }
.tag text { font-weight: 700; text-anchor: middle }
