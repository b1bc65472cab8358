/* An upright phone has the tall picture, with the slip, the orders and the panel in a column under it. */

.upright > main {
  --wall-beside: 2px;

  /* counter/sender.css has to keep the field's panel within this, with its label on two lines and a
     row of words to send again. A complaint makes it taller. */
  --field-height: 9rem;
  --complaint-height: 3rem;
  --panel-height: var(--field-height);
  flex-direction: column;
}

/* A notepad may be taller than the field, except while a flight needs the room. */
.upright > main:has(.notepad):not(.in-flight) { --panel-height: min(23rem, var(--tallest-notepad)) }

.upright .stage { flex: 1 }
.upright .board { flex: 1; min-height: 0; scroll-margin-bottom: var(--field-height) }

/* A short maze fits on the first screen, and a long one fits once the masthead has scrolled off. */
.upright .board > svg {
  display: block;
  height: min(var(--picture-height) * 0.07dvh, var(--tallest-board) - var(--field-height));
  overflow: hidden;
}

/* This is the desks' end of the maze, to scroll to. */
.upright #desks { position: absolute; inset: 50% 0 0; scroll-margin-bottom: var(--field-height); pointer-events: none }
.upright:has(#word[aria-invalid="true"]) #desks { scroll-margin-bottom: calc(var(--field-height) + var(--complaint-height)) }

.upright .machine { scroll-margin-block: var(--above-machine) var(--clear-of-panel) }

/* The desks stay in view, so the way on to the next floor comes down to the player until the next
   send. A machine is scrolled clear of that, at the greatest height that notice.css gives it. */
.upright .is-news { position: sticky; top: 0; z-index: 1 }
.upright:has(.is-news) .machine { scroll-margin-top: 11rem }

.upright :is(.orders, .slip) { margin-inline: 10px }
.upright .orders { order: 1 }
.upright :is(.sender, .notepad) { bottom: 0 }
.upright .notepad { inset-inline: 0; min-height: 0 }

/* While a notepad has the field's place, the field waits just before it. */
.upright:has(.notepad) .sender { position: static }
