.shapes { display: grid; grid-template-columns: repeat(auto-fill, minmax(72px, 1fr)); gap: 4px }
.shapes:empty { display: none }

button {
  display: grid;
  justify-content: stretch;
  gap: 0;
  padding: 4px;
  border: 1.5px solid transparent;
  border-radius: 8px;
  background: #171b30;
  line-height: 1.25;
  text-align: center;
}

button:hover { background: #2b3152 }
button[aria-pressed="true"] { border-color: #ffd23f; background: #2b3152 }
svg { width: 100%; height: auto }
svg :global(text) { display: none }
small { font-size: 0.72rem }
b { color: #ffd23f }
p { margin: 0; color: var(--muted-foreground); font-size: 0.8rem }
