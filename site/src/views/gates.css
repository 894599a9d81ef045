.mouth { color: var(--gate); fill: var(--gate) }
.glow { opacity: 0.06 }
.throat { fill: #080912 }
.film { stroke: var(--gate); stroke-width: 2.5 }
.ripple { stroke: var(--gate); stroke-width: 1; opacity: 0 }
.sign { font-size: 16px; text-anchor: middle }
.sign rect { fill: #0d1020; stroke: var(--gate); stroke-width: 1.4 }
.letter { font-size: 15px; font-weight: 800 }
.change { font-size: 10.5px; font-weight: 700; letter-spacing: 0.6px; text-transform: uppercase }
.refusal { fill: #c8cde6; font-size: 10px; font-style: italic }
.beacon { fill: none; stroke: #fff; stroke-width: 2.5; stroke-dasharray: 7 5.57 }

.closed .glow, .closed .ripple { display: none }
.closed .film { stroke-dasharray: 3 4 }
.closed .sign { opacity: 0.65 }

@media (prefers-reduced-motion: no-preference) {
  .ripple { animation: draw-in 1.8s ease-in infinite }
  .beacon { animation: circle 9s linear infinite }
}

@keyframes draw-in {
  from { translate: 0 -26px }
  to { opacity: 0.8 }
}

@keyframes circle { to { rotate: 1turn } }

@media (max-width: 600px) {
  .sign > :not(.beacon) { scale: 1.3 }
}
