@import "stet/look";

@palette { color: #8c2f27; gray: warm }

:root {
  --brass: #d2a447;
  --brass-light: #f3d98c;
  --brass-dark: #7d5a1c;
  --paper: #f7eed7;
  --ink: #2b2118;
  --faded-ink: #6a5a45;
  --red-ink: #b3301f;
  --green-ink: #1d6b3c;
  --graphite: #3a3d44;
  --wood: #2c1b11;
  --font-heading: Georgia, "Iowan Old Style", "Liberation Serif", serif;
  --font-sans: var(--font-heading);
  --font-typed: "Courier New", "Liberation Mono", monospace;
  --font-pencil: "Segoe Print", "Chalkboard SE", "Comic Sans MS", casual, "Liberation Sans", sans-serif;
  --font-size: 16px;
  --radius: 6px;
}

body, .office { background: var(--wood) }

.office { display: flex; flex-direction: column; min-height: 100dvh }

.office > main {
  /* This is the wide picture's own height, at the size that the window allows, with no wall to spare. */
  --maze-height: min(340px, 100dvh - 6px, (100vw - 20px) / var(--picture-ratio));
  display: flex;
  flex: 1;
  flex-direction: column;
}

/* The tubes run over a wall of dark green bricks. */
.stage {
  position: relative;
  display: flex;
  flex: 1;
  flex-direction: column;
  background:
    radial-gradient(ellipse at 50% 40%, #7fd0b01c, #0006),
    url(/bricks.svg) #172e2b;
}

.stage.at-night { background-color: #171d38 }

/* The picture takes whatever height the rest of the page leaves, but never more than the window's. */
.board {
  position: relative;
  flex: 1;
  min-height: min(340px, 100dvh - 6px);
  max-height: calc(100dvh - 6px);
  margin: 0 10px 6px;
  outline: none;
}

.board > svg { position: absolute; width: 100%; height: 100%; overflow: visible; user-select: none }

.counter {
  position: relative;
  display: grid;
  grid-template-columns: minmax(0, 29rem) minmax(0, 23rem) minmax(0, 30rem);
  gap: 14px;
  justify-content: center;
  min-height: 188px;
  padding: 10px 16px;
  border-top: 4px solid var(--brass-dark);
  background: linear-gradient(#4d2f1b, #382214);
}

/* A notepad lies on top of the slip, and so takes no room from the picture. */
.counter > .notepad { position: absolute; inset: -8px; grid-area: 1 / 3 / 2 / 4; min-height: 180px }
.counter > :focus-within { z-index: 1 }

/* A field that's scrolled to keeps its focus ring on the screen. */
.counter input { scroll-margin-block: 4px }

.paper {
  padding: 8px 16px;
  border-radius: 3px;
  background: var(--paper);
  color: var(--ink);
  box-shadow: 0 3px 8px #0008;
}

.paper h2 {
  margin: 0 0 4px;
  color: var(--faded-ink);
  font-size: 0.8rem;
  letter-spacing: 0.14em;
  text-transform: uppercase;
}

.word { font: bold 1.1rem var(--font-typed); letter-spacing: 0.04em }

.brass {
  border: 2px solid var(--brass-dark);
  background: linear-gradient(var(--brass-light), var(--brass));
  color: #33230a;
  font-weight: bold;
  text-decoration: none;
}

.brass:hover { filter: brightness(1.08) }

/* One Hint's tip lies over the next order's buttons, and mustn't take a press that's meant for them. */
.tip { pointer-events: none }

@media (max-width: 1000px) {
  .counter { grid-template-columns: 1fr 1fr }
  .counter > .slip { grid-column: 1 / -1 }
  .counter > .notepad { grid-area: 1 / 1 / 2 / 2 }
}

/* Two columns would squeeze the field here. It comes just under the maze, so that both fit the screen. */
@media (max-width: 660px) and (orientation: landscape) {
  .board { flex: none; height: var(--maze-height); min-height: 0 }
  .counter { grid-template-columns: minmax(0, 1fr); padding-inline: 6px }
  .counter > .sender { order: -1 }
  .counter > .notepad { position: static; grid-area: auto; order: -2 }

  /* This leaves room for a complaint, unless a flight needs it. */
  .office:not(.sideways) > :not(.in-flight) #word { scroll-margin-bottom: 3.5rem }
}

/* A window that's wide but low has more room for the counter at the side. */
@media (min-width: 1100px) and (min-aspect-ratio: 19 / 10) {
  .office > main { flex-direction: row }

  .counter {
    grid-template: auto auto 1fr / 25rem;
    gap: 10px;
    padding: 10px;
    border-top: 0;
    border-left: 4px solid var(--brass-dark);
  }

  .counter > .notepad { grid-area: 3 / 1 / 4 / 2 }
}

/* A phone gets the tall picture, and the field stays in reach while the page scrolls. */
@media (max-width: 900px) and (orientation: portrait) {
  /* This is room for the field, with its label on two lines and a row of words to send again. */
  main { --field-height: 9rem }
  .board { min-height: 0; margin: 0 2px 6px; scroll-margin-bottom: var(--field-height) }

  /* This is the desks' end of the maze, to scroll to. A complaint makes the field taller. */
  #desks { position: absolute; inset: 50% 0 0; scroll-margin-bottom: var(--field-height); pointer-events: none }
  main:has(#word[aria-invalid="true"]) #desks { scroll-margin-bottom: calc(var(--field-height) + 3rem) }

  /* A notepad may be taller than the field, except while a flight needs the room. */
  main { --panel-height: var(--field-height) }
  main:has(.notepad):not(.in-flight) { --panel-height: min(23rem, 52dvh) }

  /* A machine is scrolled clear of that, with its note, and of the way on to the next floor. */
  .machine { scroll-margin-block: 1.5rem calc(var(--panel-height) + 1rem) }
  main:has(.is-news) .machine { scroll-margin-top: 11rem }

  /* A short maze fits on the first screen, and a long one fits once the masthead has scrolled off. */
  .board > svg {
    position: static;
    display: block;
    height: min(var(--picture-height) * 0.07dvh, 100dvh - var(--field-height) - 6px);
    overflow: hidden;
  }

  .counter { display: contents }
  .counter > .paper { margin: 10px 10px 0 }
  .counter > .orders { order: 1 }
  .counter > .sender { position: sticky; bottom: 0; z-index: 2; order: 2; margin-inline: 0; border-radius: 0 }

  /* An open notepad takes the field's place along the bottom, and the field waits just before it. */
  .counter > .notepad {
    position: sticky;
    inset: auto 0 0;
    z-index: 2;
    order: 3;
    min-height: 0;
    max-height: var(--panel-height);
    margin-inline: 0;
    border-radius: 0;
  }

  .counter:has(> .notepad) > .sender { position: static }
  main:has(.notepad) #word { scroll-margin-bottom: calc(var(--panel-height) + 1rem) }
}

/* A phone on its side keeps the field in a strip along the bottom. app.stet says when that is. */
.sideways > main {
  --strip-height: 2.75rem;
  --room-below: calc(100dvh - var(--maze-height));
  --strip-bottom: 0px;
  --notepad-height: min(11rem, 52dvh);
  flex-flow: row wrap;
}

/* A flight comes first. If the strip is short of room by any amount, it's let go off the screen. */
.sideways > .in-flight {
  --strip-bottom: min(0px, (var(--room-below) - var(--strip-height)) * 1000);
  --notepad-height: var(--strip-height);
}

.sideways .stage { flex-basis: 100% }

.sideways .board {
  flex: none;
  height: var(--maze-height);
  min-height: 0;
  scroll-margin-bottom: min(var(--strip-height), var(--room-below));
}

.sideways .counter { display: contents }
.sideways .counter > .paper { flex: 1 1 100%; min-width: 0; margin: 10px 10px 0 }
.sideways .counter > .orders { flex-basis: 40%; margin-right: 0 }
.sideways .counter > .slip { flex-basis: 40% }
.sideways .counter > .recent { order: 1 }

.sideways .counter > :is(.sender, .notepad) {
  position: sticky;
  inset: auto 0 var(--strip-bottom);
  z-index: 2;
  order: 2;
  min-height: var(--strip-height);
  margin-inline: 0;
  border-radius: 0;
  box-shadow: inset 0 2px var(--brass-dark);
}

/* An open notepad takes the strip's place, and the strip waits just before it. */
.sideways .counter > .notepad { max-height: var(--notepad-height) }
.sideways .counter:has(> .notepad) > .sender { position: relative; inset: auto; z-index: auto }

/* Whatever gets the focus is scrolled clear of the strip, even one that has a complaint in it. */
.sideways :is(.machine, .orders button, .slip button, .recent button) { scroll-margin-bottom: 5rem }
.sideways:has(.notepad) :is(.machine, #word) { scroll-margin-block: 1.5rem calc(var(--notepad-height) + 1rem) }
