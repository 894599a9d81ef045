/* Only the list scrolls, so that Close is always in reach. */
.nights { display: flex; flex-direction: column; gap: 10px; width: 34rem }
h2, p, ul, li, footer { margin: 0 }
h2 { outline: none }
p { color: var(--muted-foreground) }
ul { display: grid; gap: 4px; min-height: 0; padding: 0; overflow-y: auto; overscroll-behavior: contain; list-style: none }

li button {
  display: flex;
  flex-wrap: wrap;
  align-items: center;
  justify-content: space-between;
  gap: 2px 16px;
  border: 1.5px solid transparent;
  outline-offset: -2px;
}

li button[aria-current="true"] { border-color: var(--yellow) }
footer { display: flex; justify-content: end }
