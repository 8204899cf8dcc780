/* The scenery runs on beyond the chart's frame, and under the instruments. */
.chart {
  grid-area: chart;
  position: absolute;
  overflow: visible;
  inset: 0;
  width: 100%;
  height: 100%;
  text-rendering: geometricPrecision;
  user-select: none;
}

.berth { color: #ffd166; fill: currentColor; transition: color 0.4s }
.berth.occupied { color: #7df0a8 }
.berth rect, .berth polygon { stroke: currentColor; fill-opacity: 0.09 }
.berth rect { stroke-width: 0.09; stroke-dasharray: 0.5 0.3 }
.berth polygon { stroke-width: 0.05; stroke-opacity: 0.5 }
.berth text { font: 700 0.7px var(--font-sans); letter-spacing: 0.12px; text-anchor: middle }
