svg { width: 100%; border-radius: var(--radius); background: var(--muted); text-rendering: geometricPrecision }
.quay { fill: var(--secondary) }
polygon { fill: var(--background); stroke: var(--muted-foreground); stroke-width: 0.08 }
polyline { stroke: var(--brass); stroke-width: 0.08 }
text { fill: var(--foreground); font-size: 0.72px; text-anchor: middle }
circle, .rope-name { fill: var(--brass) }
