.stamps { display: flex; flex-wrap: wrap; gap: 0 10px; color: var(--yellow); font-size: 0.75rem }
.stamps span { display: flex; align-items: center; gap: 3px }
