@import "stet/look";

/* The palette is worked out as the site is built, so it can't read --yellow. */
@palette { color: #ffd23f; gray: cool }

:root {
  --yellow: #ffd23f;
  --dialog-background: #171b30;
  --hover-background: #2b3152;
  --background: light-dark(#fff, #0c0e1a);
  color-scheme: dark;
}

/* Each gate has one color, in the garage and on the ticket. */
.gate-a { --gate: #4fd8ff }
.gate-b { --gate: #ff7ad9 }
.gate-c { --gate: #7dea7a }
.gate-d { --gate: #ffa257 }
.gate-e { --gate: #b59cff }

/* The page is as wide as it can be while the whole garage still fits the window's height. */
main {
  --ticket-width: 288px;

  display: grid;
  grid-template-columns: minmax(0, 1fr) var(--ticket-width);
  gap: 12px 18px;
  max-width: max(1000px, calc((100dvh - 200px) * 1.6 + var(--ticket-width) + 58px));
  margin: auto;
  padding: 12px 20px;
  outline: none;
}

main > header { grid-column: 1 / -1; display: flex; flex-wrap: wrap; align-items: center; gap: 8px 16px }
h1 { margin: 0 auto 0 0; font-size: 1.35rem }
.play { display: grid; align-content: start; gap: 12px }
.window { position: relative }
.tools { display: flex; gap: 2px }
.tools button { min-width: 0; padding-inline: 8px }
.next { min-height: 48px; padding-inline: 20px; font-weight: 700 }

main dialog { max-width: calc(100vw - 24px); background: var(--dialog-background); font-size: 0.9rem }
main dialog h3 { color: var(--yellow); font-size: 0.8rem; letter-spacing: 0.08em; text-transform: uppercase }

/* A button in a list of garages. */
.list-button { width: 100%; min-height: 44px; padding: 6px 10px; border-radius: 8px; background: #232946 }
.list-button:hover { background: var(--hover-background) }

@media (max-width: 860px) {
  main { grid-template-columns: minmax(0, 1fr); padding: 10px 8px }
  main > header { gap: 6px 0 }
  h1 { font-size: min(1.1rem, 3.7vw) }
  .tools { gap: 0 }
  .next { width: 100% }
}

/* On a narrow phone the heading wraps, since a row for the tools would push the pad off the screen. */
@media (max-width: 860px) and (orientation: portrait) {
  h1 { flex: 1; line-height: 1.15 }
}

/* A short window makes the page narrower, and the header still has to fit on one line. */
@media (min-width: 861px) and (max-height: 720px) {
  h1 { font-size: 1.1rem }
  .picker .tool-name { display: none }
}

@media (max-width: 1180px), (max-height: 640px) {
  .tool-name { display: none }
}

/* A phone on its side has the controls beside the garage, and the ticket below. The garage takes all
   the height that a header of one row leaves, so the heading shrinks and wraps to keep it to one.
   A touch screen counts as a phone until it's 600 px high. The views' own sheets come after this
   one, so the desk's rules begin with .play to outweigh them. */
@media (orientation: landscape) and (max-height: 500px), (orientation: landscape) and (pointer: coarse) and (max-height: 599px) {
  main { grid-template-columns: minmax(0, 1fr); gap: 6px; padding: 4px 8px }
  h1 { flex: 1; font-size: clamp(0.7rem, 5vw - 21px, 1rem); line-height: 1.15 }
  .play { grid-template-columns: minmax(0, calc((100dvh - 56px) * 1.6)) minmax(250px, 1fr) }
  .play .desk { flex-flow: column nowrap; align-items: stretch }
  .play .attendant { display: none }
  .play .remark { flex-basis: auto; font-size: 0.875rem }
}
