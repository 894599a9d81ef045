@import "stet/look";

@palette { color: #ffd23f; gray: cool }

:root {
  --background: #0c0e1a;
  color-scheme: dark;
}

/* Each gate has one color, in the garage and on the ticket. */
.gate-a { --gate: #4fd8ff }
.gate-b { --gate: #ff7ad9 }
.gate-c { --gate: #7dea7a }
.gate-d { --gate: #ffa257 }
.gate-e { --gate: #b59cff }
