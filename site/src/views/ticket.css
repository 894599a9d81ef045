.ticket {
  --ink: #26243a;
  --faint: #686379;
  --red: #bd2a24;
  --rule: 1.5px dashed #b9b1a0;
  --bay-line: #26243a;
  --bay-floor: #ffe07a;
  --bay-stencil: #ecc648;

  display: flex;
  flex-direction: column;
  gap: 8px;
  min-height: 0;
  padding: 20px 18px;
  background: #f7f0dd;
  color: var(--ink);
  font: 13px/1.35 ui-monospace, "DejaVu Sans Mono", Menlo, Consolas, monospace;

  /* The top and bottom edges are perforated. */
  mask: radial-gradient(circle at 50% 0, #0000 4px, #000 4.5px) top / 14px 51%,
    radial-gradient(circle at 50% 100%, #0000 4px, #000 4.5px) bottom / 14px 51%;
  mask-repeat: round no-repeat;
}

p, h2, h3, dl, dd, ol, ul, li { margin: 0; padding: 0; color: inherit }
small { color: var(--faint); font-size: 11px; font-weight: 400; letter-spacing: 0; text-transform: none }
hgroup { gap: 0; text-align: center }
hgroup p { color: var(--faint); font-size: 10.5px; letter-spacing: 0.14em; text-transform: uppercase }
h2 { font-family: inherit; font-size: 18px; font-weight: 700; line-height: 1.3; overflow-wrap: anywhere; white-space: pre-wrap }
section, footer, .comparison { padding-top: 7px; border-top: var(--rule) }

h3 {
  display: flex;
  justify-content: space-between;
  align-items: baseline;
  font-family: inherit;
  font-size: 11.5px;
  font-weight: 700;
  letter-spacing: 0.08em;
  text-transform: uppercase;
}

.comparison { display: table; width: 100%; border-collapse: separate; table-layout: fixed; font-size: inherit }
.comparison :is(th, td) { height: auto; padding: 1px 0; border: 0; background: none; color: inherit; font-size: inherit; white-space: nowrap }
.comparison th { color: var(--faint); font-weight: 400 }
.comparison tr > :first-child { width: 46px }
.comparison tr > :last-child { width: 16px }
.comparison .mark { color: #1c7a3c }
.comparison .wrong :is(.ours, .mark), .gap.wrong, .verdict.wrong { color: var(--red) }

.diagram {
  display: grid;
  grid-template: ". up ." auto "left picture right" clamp(72px, 100dvh - 650px, 124px) ". down ." auto / 62px minmax(0, 1fr) 62px;
  align-items: center;
  gap: 1px 2px;
  margin-top: 4px;
}

.diagram > svg { grid-area: picture; width: 100%; height: 100% }
.tried { filter: drop-shadow(0 0 0.25px #000) drop-shadow(0 0 0.25px #000) }
.diagram :global(.line rect) { stroke-width: 4px; vector-effect: non-scaling-stroke }
.verdict { margin-top: 3px; color: #1c7a3c; font-size: 12px; text-align: center }
.oversized { opacity: 0.45 }
.gap { display: flex; flex-flow: column; align-items: center; font-size: 12.5px; white-space: nowrap }
.gap:is(.up, .down) { flex-direction: row; justify-content: center; align-items: baseline; gap: 6px }
.up { grid-area: up }
.left { grid-area: left }
.right { grid-area: right }
.down { grid-area: down }

.log { display: flex; flex: 1 1 0; flex-direction: column; gap: 5px; min-height: 74px; contain: size }

/* A reversed column stays scrolled to its end, where the latest gate is. */
.roll { display: flex; flex: 0 1 auto; flex-direction: column-reverse; overflow-y: auto; scrollbar-width: thin; scrollbar-color: #b9b1a0 #0000 }
.log ol { display: grid; gap: 3px; list-style: none }
.log li { display: flex; align-items: center; gap: 8px }
.log b { width: 19px; border-radius: 50%; background: var(--gate); font-size: 12px; line-height: 19px; text-align: center }
.what { flex: 1 }
.undone .what { color: var(--faint); text-decoration: line-through }
.none-yet { color: var(--faint) }

footer { display: grid; gap: 9px }
dl { display: flex; justify-content: space-between }
dl div { display: flex; gap: 8px }
dt { color: var(--faint); font-size: inherit }
dd { font-weight: 700 }
.stamps { display: grid; grid-template-columns: repeat(3, 1fr); gap: 7px; list-style: none }

.stamps li {
  position: relative;
  padding: 4px 6px;
  word-spacing: 100vw;
  border: 2px dotted #b9b1a0;
  border-radius: 6px;
  color: var(--faint);
  font-size: 10.5px;
  line-height: 1.2;
  text-align: center;
  text-transform: uppercase;
}

.stamps .earned { border: 2px solid; color: var(--red); font-weight: 700; rotate: -5deg }
.stamps .earned:nth-child(2) { rotate: 3deg }

@media (prefers-reduced-motion: no-preference) {
  .earned { animation: stamp 0.35s ease-in }
  .log li { animation: print 0.35s steps(8) }
}

@keyframes stamp { from { scale: 2.2; opacity: 0 } }
@keyframes print { from { clip-path: inset(0 100% 0 0) } to { clip-path: inset(0) } }

@media (max-width: 860px) {
  .log { min-height: 140px }
}
