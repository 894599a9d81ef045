.stage { display: block; width: 100%; border-radius: 10px; user-select: none }
.stage.paused :global(*) { animation-play-state: paused }
.inside { --bay-line: #7dea7a; --bay-floor: #1d3329; --bay-stencil: #2c5039 }

@media (prefers-reduced-motion: no-preference) {
  .camera { transition: transform 1.1s ease-in-out }
}
