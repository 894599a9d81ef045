.pad {
  display: grid;
  grid-template: ". . up ." 38px "brake left down right" 38px / 96px 42px 42px 42px;
  gap: 4px;
  touch-action: none;
  user-select: none;
  -webkit-user-select: none;
}

button {
  display: flex;
  align-items: center;
  justify-content: center;
  gap: 6px;
  width: auto;
  min-height: 0;
  padding: 0;
  border-radius: 8px;
  background: #2b3152;
  box-shadow: inset 0 -3px #0005;
  color: #e6e9fa;
  font-weight: 600;
}

small { color: inherit; font-size: 0.7rem; font-weight: 400; opacity: 0.75 }
button.held { background: var(--yellow); box-shadow: none; color: #12152a }
.brake { grid-area: brake; margin-right: 4px }
.up { grid-area: up }
.left { grid-area: left }
.down { grid-area: down }
.right { grid-area: right }

/* The keys are large in a narrow window, and on a phone on its side. CSS can't give a query a name,
   so the second line is a copy of the one in style.css. */
@media (max-width: 860px),
  (orientation: landscape) and (max-height: 500px), (orientation: landscape) and (pointer: coarse) and (max-height: 599px) {
  .pad {
    grid-template: "brake . up ." 60px "brake left down right" 60px / 1.5fr 1fr 1fr 1fr;
    gap: 6px;
    width: 100%;
  }

  .brake { flex-direction: column; gap: 0; margin-right: 14px }
}

@media (pointer: coarse) {
  small { display: none }
}
