/* A phone on its side has the orders and the slip side by side under the maze, and its panel is a strip. */

.sideways > main {
  /* counter/sender.css fits the field to this, and counter/notepad.css fits a notepad's first row. */
  --strip-height: 2.75rem;
  --room-below: calc(100dvh - var(--maze-height));
  flex-flow: row wrap;
}

.sideways > main:not(.in-flight) {
  --panel-height: min(11rem, var(--tallest-notepad));
  --panel-drop: 0px;
}

/* A flight comes first. If the strip is short of room by any amount, it drops right off the screen,
   and waits at the end of the page. CSS can't ask whether a length is zero, so the shortfall is
   magnified: none stays none, and a single pixel becomes more than the screen's height. */
.sideways > main.in-flight {
  --panel-height: var(--strip-height);
  --shortfall: max(0px, var(--strip-height) - var(--room-below));
  --magnification: 1000;
  --panel-drop: calc(var(--shortfall) * var(--magnification));
}

.sideways .stage { flex: 1 1 100% }

.sideways .board {
  flex: none;
  height: var(--maze-height);
  min-height: 0;
  scroll-margin-bottom: min(var(--strip-height), var(--room-below));
}

.sideways .counter > .paper { min-width: 0 }
.sideways .orders { flex: 1 1 40%; margin-left: 10px }
.sideways .slip { flex: 1 1 40%; margin-inline: 10px }
.sideways .recent { flex: 1 1 100%; order: 1; margin-inline: 10px }

.sideways :is(.sender, .notepad) {
  inset: auto 0 calc(-1 * var(--panel-drop));
  flex: 1 1 100%;
  min-height: var(--strip-height);
  box-shadow: inset 0 2px var(--brass-dark);
}

/* While a notepad has the strip's place, the strip waits just before it. */
.sideways:has(.notepad) .sender { position: relative; inset: auto; z-index: auto }

/* Whatever gets the focus is scrolled clear of the strip, even one that has a complaint in it. */
.sideways :is(.machine, .orders button, .slip button, .recent button) { scroll-margin-bottom: 5rem }
.sideways:has(.notepad) .machine { scroll-margin-bottom: var(--clear-of-panel) }
.sideways:has(.notepad) :is(.machine, #word) { scroll-margin-top: var(--above-machine) }
