.fin { fill: #ff5d52 }
.stripe { fill: #fff4e6 }
.cabin { fill: #173c52 }
.dome { fill: #9fe8ff2e; stroke: #bdefff; stroke-width: 0.4 }
.shine { fill: none; stroke: #fffc; stroke-width: 0.5; stroke-linecap: round }
.visitor { fill: #8cf06b }
.feelers { stroke: #8cf06b; stroke-width: 0.5; stroke-linecap: round }
.eye { fill: #10241a }
.engine { fill: #56608a }
.hull { fill: #eef1fb }
.belly { fill: #98a2c8 }
.name { fill: #3a4370; font: 800 3px var(--font-sans); letter-spacing: 0.3px; text-anchor: middle }
.light { fill: #fff3a8 }
.light.braking { fill: #ff2d2d; stroke: #ff2d2d88; stroke-width: 1.2 }
.flame { fill: #5ad7ffb0 }
.core { fill: #fff }

@media (prefers-reduced-motion: no-preference) {
  .flame { animation: flicker 90ms infinite alternate }
}

@keyframes flicker { to { scale: 0.85 0.75 } }
