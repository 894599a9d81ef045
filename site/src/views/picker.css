.picker { display: flex; gap: 4px }

button {
  display: grid;
  place-content: center;
  justify-items: center;
  gap: 3px;
  width: 33px;
  height: 38px;
  padding: 0;
  border: 1.5px solid transparent;
  border-radius: 8px;
  background: #1d223b;
  color: #b4bbdb;
  font-weight: 700;
  line-height: 1;
}

button:hover { background: var(--hover-background) }
button[aria-current="true"] { border-color: var(--yellow); color: #fff }
.workshop { grid-auto-flow: column; align-items: center; gap: 6px; width: auto; min-width: 33px; padding-inline: 6px; font-weight: 500 }
button.parked { color: #7dea7a }
.pips { display: flex; gap: 3px }
i { width: 4px; height: 4px; border-radius: 50%; background: #464d6b }
.lit { background: var(--yellow) }

@media (max-width: 860px) and (orientation: portrait) {
  .picker { order: 1; width: 100% }
  button, .workshop { flex: 1; width: auto; min-width: 0; padding: 0 }
}

@media (max-width: 720px) and (orientation: landscape) {
  .picker { gap: 2px }
}
