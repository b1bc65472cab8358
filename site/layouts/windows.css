/* The four layouts that aren't a phone's. In these the counter is a wooden table, with papers on it. */

.office:not(.phone) .stage { flex: 1 }

.office:not(.phone) .counter {
  --edge: 4px;
  --padding: 10px;
  --notepad-overhang: 8px;
  --least-notepad: 180px;
  position: relative;
  display: grid;
  justify-content: center;

  /* This is room for a notepad, so that opening one moves nothing. */
  min-height: calc(var(--least-notepad) - 2 * var(--notepad-overhang) + 2 * var(--padding) + var(--edge));
  padding-block: var(--padding);
  background: linear-gradient(#4d2f1b, #382214);
}

.office:not(.phone) .notepad { min-height: var(--least-notepad) }

/* In these the counter is under the maze. */
:is(.one-column, .two-columns, .three-columns) > main { flex-direction: column }
:is(.one-column, .two-columns, .three-columns) .counter { gap: 14px; border-top: var(--edge) solid var(--brass-dark) }

/* In these the picture takes whatever height is left, and a notepad takes none, since it lies on another paper. */
:is(.two-columns, .three-columns, .beside) .board { flex: 1; min-height: var(--full-maze) }
:is(.two-columns, .three-columns, .beside) .notepad { position: absolute; inset: calc(-1 * var(--notepad-overhang)) }

/* The orders, the field and the slip are in a row, and a notepad lies on the slip. */
.three-columns .counter { grid-template-columns: minmax(0, 29rem) minmax(0, 23rem) minmax(0, 30rem); padding-inline: 16px }
.three-columns .notepad { grid-area: 1 / 3 / 2 / 4 }

/* A window that's wide but low has more room for the counter at the side. A notepad lies on the slip. */
.beside > main { flex-direction: row }

.beside .counter {
  grid-template: auto auto 1fr / 25rem;
  gap: 10px;
  padding-inline: var(--padding);
  border-left: var(--edge) solid var(--brass-dark);
}

.beside .notepad { grid-area: 3 / 1 / 4 / 2 }

/* The slip has a row of its own, and a notepad lies on the orders. */
.two-columns .counter { grid-template-columns: 1fr 1fr; padding-inline: 16px }
.two-columns .slip { grid-column: 1 / -1 }
.two-columns .notepad { grid-area: 1 / 1 / 2 / 2 }

/* Two columns would squeeze the field here. It comes just under the maze, so that both fit the screen. */
.one-column .board { flex: none; height: var(--maze-height); min-height: 0 }
.one-column .counter { grid-template-columns: minmax(0, 1fr); padding-inline: 6px }
.one-column .notepad { order: -2 }
.one-column .sender { order: -1 }

/* This leaves room for a complaint, unless a flight needs it. */
.one-column > :not(.in-flight) #word { scroll-margin-bottom: 3.5rem }
