.help { width: 42rem }
h2, p, ul { margin: 0; color: inherit }
h2 { outline: none }
h3 { margin: 14px 0 4px }
h2 + p, p + p, .changes { margin-top: 8px }
ul { display: grid; gap: 3px 16px; padding: 0; list-style: none }
li { display: flex; align-items: center; gap: 7px; margin: 0; color: var(--muted-foreground) }
b { color: var(--foreground); white-space: nowrap }
.changes { grid-template-columns: repeat(auto-fit, minmax(16rem, 1fr)) }
.conditions li { align-items: baseline }
footer { display: flex; justify-content: end; margin-top: 14px }
