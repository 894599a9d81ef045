.line { fill: none; stroke: var(--bay-line, var(--yellow)); transition: stroke 0.3s }
.slots { fill: var(--bay-floor, #2b2a2c); transition: fill 0.3s }
.stencil { fill: var(--bay-stencil, #4d462f); transition: fill 0.3s }

.stencil text {
  fill: var(--bay-line, var(--yellow));
  font: 800 3.6px var(--font-sans);
  letter-spacing: 0.3px;
  text-anchor: middle;
}
