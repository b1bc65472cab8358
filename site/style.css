@import "stet/look";

@palette { color: #8c2f27; gray: warm }

:root {
  --brass: #d2a447;
  --brass-light: #f3d98c;
  --brass-dark: #7d5a1c;
  --paper: #f7eed7;
  --ink: #2b2118;
  --faded-ink: #6a5a45;
  --red-ink: #b3301f;
  --green-ink: #1d6b3c;
  --wood: #2c1b11;
  --font-heading: Georgia, "Iowan Old Style", "Liberation Serif", serif;
  --font-sans: var(--font-heading);
  --font-typed: "Courier New", "Liberation Mono", monospace;
  --font-size: 16px;
  --radius: 6px;
}

body { background: var(--wood) }

.masthead {
  padding: 8px 20px;
  color: var(--brass-light);
  border-bottom: 3px solid var(--brass-dark);
}

/* The tubes run over a wall of dark green bricks. */
.stage {
  background:
    radial-gradient(ellipse at 50% 40%, #7fd0b01c, #0006),
    url(/bricks.svg) #172e2b;
}

.stage > svg { display: block; width: 100%; height: 560px; user-select: none }
