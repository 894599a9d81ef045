.fields { display: flex; flex-wrap: wrap; gap: 6px }
.fields > * { flex: 1 1 0; min-width: 0; margin: 0 }
.fields > :is(.fields, .twin) { flex-basis: 100% }
button { padding-inline: 8px; white-space: nowrap }
label { gap: 2px; font-size: 0.8rem; white-space: nowrap }
input, select { width: 100%; min-width: 0 }
.choice { display: flex; gap: 6px }
.twin { color: var(--muted-foreground); font-size: 0.8rem }
