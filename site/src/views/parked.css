p, ul, li { margin: 0 }
p { color: var(--muted-foreground); font-size: 0.8rem }
ul { display: grid; gap: 4px; padding: 0; list-style: none }

button {
  display: grid;
  justify-content: stretch;
  gap: 2px;
  width: 100%;
  min-height: 44px;
  padding: 6px 10px;
  border-radius: 8px;
  background: #232946;
  text-align: start;
}

button:hover { background: #2b3152 }
b { overflow-wrap: anywhere; white-space: pre-wrap }
