.banner {
  position: absolute;
  inset: 7% 0 auto;
  display: grid;
  grid-template-columns: repeat(3, auto);
  gap: 0.1em 1.3em;
  width: fit-content;
  margin: auto;
  padding: 0.7em 1.6em 0.9em;
  border: 2px solid #7dea7a;
  border-radius: 0.9em;
  background: #0c0e1ae6;
  box-shadow: 0 0 2em #7dea7a40;
  font-size: clamp(10px, 1.2vw, 16px);
}

.low { inset: auto 0 7% }

strong {
  grid-column: 1 / -1;
  color: #c6ffc4;
  font-size: 2.6em;
  letter-spacing: 0.14em;
  line-height: 1.2;
  text-align: center;
  text-shadow: 0 0 0.4em #7dea7a;
  text-transform: uppercase;
}

span { display: flex; align-items: center; gap: 0.35em; color: #8d94ad }
.won { color: var(--yellow); font-weight: 700 }

@media (prefers-reduced-motion: no-preference) {
  .banner { animation: light-up 0.45s ease-out }
}

@keyframes light-up { from { opacity: 0; scale: 0.85 } }
