/* The picture stays in view, and the panel beside it or below it scrolls. */
.workshop {
  display: flex;
  flex-direction: column;
  gap: 10px;
  width: 1400px;
  height: 900px;
  max-height: calc(100dvh - 24px);
  padding: 12px 16px 16px;
  overflow: hidden;
}

h2, p, header, section, label { margin: 0 }
header { display: flex; align-items: center; gap: 2px }
h2 { margin-right: auto; outline: none }
h3 { margin: 0 }
.benches { display: grid; margin: 0; flex: 1; grid-template: minmax(0, 1fr) / minmax(0, 1fr) 360px; gap: 16px; min-height: 0 }
.picture { display: grid; grid-auto-rows: max-content; align-content: start; gap: 6px; width: 100%; max-width: calc((100dvh - 230px) * 1.6); margin-inline: auto }
.panel { display: grid; align-content: start; gap: 10px; overflow-y: auto; overscroll-behavior: contain; scrollbar-width: thin }
section { display: grid; gap: 8px; padding: 10px 12px 12px; border-radius: 10px; background: #1d223b }
.buttons { display: flex; flex-wrap: wrap; gap: 6px }
.buttons button { flex: auto }
.refused, .verdict .fault { color: #ff9d96 }
footer { display: flex; align-items: center; gap: 8px; margin: 0; padding: 0 }
footer button { min-width: 96px; min-height: 44px }
.verdict { display: grid; flex: 1; gap: 2px; max-height: min(7.5em, 14dvh); margin: 0; padding: 0; overflow-y: auto; list-style: none; scrollbar-width: thin }
.verdict li { display: grid; grid-template-columns: auto 1fr; align-items: center; gap: 6px; margin: 0; color: #7dea7a }

@media (max-width: 860px), (max-height: 500px) {
  .workshop { gap: 4px; width: 100vw; max-width: none; height: 100dvh; max-height: none; margin: 0; padding: 4px 8px 8px; border: 0; border-radius: 0 }
  .workshop :global(:is(input, select)) { font-size: 1rem }
  header button { padding-inline: 8px }
  .benches { grid-template-columns: minmax(0, 1fr) 300px; gap: 8px }
  .picture { max-width: calc((100dvh - 160px) * 1.6) }
}

@media (max-width: 860px) and (orientation: portrait) {
  .benches { grid-template: auto minmax(0, 1fr) / minmax(0, 1fr) }
  .picture { max-width: 56dvh }
  footer { flex-wrap: wrap; gap: 4px 8px }
  footer button { flex: 1 }
  .verdict { flex-basis: 100% }
}
