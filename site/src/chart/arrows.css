.arrow { stroke: #081824; stroke-width: 0.1; stroke-linejoin: round; paint-order: stroke }
.leader { stroke-width: 0.04; stroke-dasharray: 0.1 }
.tag rect { fill: #081824f0 }
.tag text { font-weight: 700; text-anchor: middle }
