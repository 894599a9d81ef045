.shapes { display: grid; grid-template-columns: repeat(auto-fill, minmax(72px, 1fr)); gap: 4px }
.shapes:empty { display: none }

button {
  display: grid;
  justify-content: stretch;
  gap: 0;
  padding: 4px;
  border: 1.5px solid transparent;
  border-radius: 8px;
  background: var(--dialog-background);
  line-height: 1.25;
  text-align: center;
}

button:hover { background: var(--hover-background) }
button[aria-pressed="true"] { border-color: var(--yellow); background: var(--hover-background) }
svg { width: 100%; height: auto }
svg :global(text) { display: none }
small { font-size: 0.72rem }
b { color: var(--yellow) }
p { margin: 0; color: var(--muted-foreground); font-size: 0.8rem }
