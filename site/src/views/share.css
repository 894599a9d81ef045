.share { display: grid; gap: 10px; width: 34rem }
h2, p, textarea, footer { margin: 0 }
textarea { width: 100%; max-height: 9em; font-family: ui-monospace, "DejaVu Sans Mono", Menlo, Consolas, monospace; word-break: break-all; resize: none }
footer { display: flex; align-items: center; gap: 8px; padding: 0 }
footer p { flex: 1 }
