.blueprint { display: block; width: 100%; border-radius: 10px; cursor: crosshair; touch-action: none; user-select: none; -webkit-user-select: none }
.blueprint :global(*) { animation: none }
.grid { stroke: #8d94ad; stroke-width: 0.5; stroke-opacity: 0.14 }
.major { stroke-opacity: 0.5 }
text { text-anchor: middle; dominant-baseline: central }
.rulers { fill: #e6e9fa; stroke: #464d6b; stroke-width: 2; paint-order: stroke; font-size: 11px }
.bay-center { fill: var(--yellow); font-size: 12px; font-weight: 800; letter-spacing: 1px }
.bay-center :is(circle, path) { fill: none; stroke: var(--yellow); stroke-width: 2.5 }
.bay-center circle { stroke-dasharray: 7 4.5 }
.blame { fill: #ff5d5226; stroke: #ff5d52; stroke-width: 2px; stroke-dasharray: 6 4; vector-effect: non-scaling-stroke }
.culprit circle { fill: #ff5d52 }
.culprit text { fill: #12152a; font-size: 15px; font-weight: 800 }
.grip, .selection, .corner { cursor: move; vector-effect: non-scaling-stroke }
.selection { fill: #fff1; stroke: #fff; stroke-width: 2px }

/* A stroke that can't be seen makes a thin thing easier to take hold of. */
.grip { fill: transparent; stroke: transparent; stroke-width: 4px }
.corner { fill: #fff; stroke: transparent; stroke-width: 8px; cursor: nwse-resize }
.corner.rising { cursor: nesw-resize }

p { margin: 0 }
.readout { display: flex; justify-content: space-between; gap: 12px; font-weight: 600; font-variant-numeric: tabular-nums }
.invitation { font-weight: 400 }
.pointer, .invitation { color: var(--muted-foreground) }
.keys { color: var(--muted-foreground); font-size: 0.8rem }

@media (pointer: coarse) {
  .grip { stroke-width: 14px }
  .corner { stroke-width: 18px }
}

@media (max-width: 860px), (max-height: 500px) {
  .keys { display: none }
}

@media (max-width: 600px) {
  .rulers, .bay-center { font-size: 16px; letter-spacing: 0 }
  .corner { r: 9px }
}
