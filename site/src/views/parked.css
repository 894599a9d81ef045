p, ul, li { margin: 0 }
p { color: var(--muted-foreground); font-size: 0.8rem }
ul { display: grid; gap: 4px; padding: 0; list-style: none }
button { display: grid; justify-content: stretch; gap: 2px; text-align: start }
b { overflow-wrap: anywhere; white-space: pre-wrap }
