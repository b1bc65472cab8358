/* This is the page's look. Where things go is in layouts/. */
@import "stet/look";
@import "./layouts/frame.css";
@import "./layouts/windows.css";
@import "./layouts/phones.css";
@import "./layouts/upright.css";
@import "./layouts/sideways.css";

@palette { color: #8c2f27; gray: warm }

:root {
  --brass: #d2a447;
  --brass-light: #f3d98c;
  --brass-dark: #7d5a1c;
  --paper: #f7eed7;
  --ink: #2b2118;
  --faded-ink: #6a5a45;
  --red-ink: #b3301f;
  --green-ink: #1d6b3c;
  --graphite: #3a3d44;
  --wood: #2c1b11;
  --font-heading: Georgia, "Iowan Old Style", "Liberation Serif", serif;
  --font-sans: var(--font-heading);
  --font-typed: "Courier New", "Liberation Mono", monospace;
  --font-pencil: "Segoe Print", "Chalkboard SE", "Comic Sans MS", casual, "Liberation Sans", sans-serif;
  --font-size: 16px;
  --radius: 6px;
}

body, .office { background: var(--wood) }

/* The tubes run over a wall of dark green bricks. */
.stage {
  background:
    radial-gradient(ellipse at 50% 40%, #7fd0b01c, #0006),
    url(/bricks.svg) #172e2b;
}

.stage.at-night { background-color: #171d38 }

.paper {
  padding: 8px 16px;
  border-radius: 3px;
  background: var(--paper);
  color: var(--ink);
  box-shadow: 0 3px 8px #0008;
}

.paper h2 {
  margin: 0 0 4px;
  color: var(--faded-ink);
  font-size: 0.8rem;
  letter-spacing: 0.14em;
  text-transform: uppercase;
}

.word { font: bold 1.1rem var(--font-typed); letter-spacing: 0.04em }

.brass {
  border: 2px solid var(--brass-dark);
  background: linear-gradient(var(--brass-light), var(--brass));
  color: #33230a;
  font-weight: bold;
  text-decoration: none;
}

.brass:hover { filter: brightness(1.08) }

/* One Hint's tip lies over the next order's buttons, and mustn't take a press that's meant for them. */
.tip { pointer-events: none }
