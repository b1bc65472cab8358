form { display: grid; gap: 8px; margin: 0 }
label { font-weight: bold; font-size: 1rem }
.keys { display: flex; gap: 10px }

input {
  flex: 1;
  min-width: 0;
  height: 56px;
  padding: 0;
  border: 2px solid var(--faded-ink);
  background: #fffdf6;
  color: var(--ink);
  font: bold 2rem var(--font-typed);
  letter-spacing: 0.18em;
  text-align: center;
  text-transform: uppercase;
}

.keys button { height: 56px; min-width: 92px; font-size: 1.2rem }
#complaint { margin: 0; color: var(--red-ink); font-weight: bold }
.recent { display: flex; flex-wrap: wrap; gap: 0 10px; align-items: baseline; margin: 6px 0 0; color: var(--faded-ink); font-size: 0.9rem }
.recent button { font-family: var(--font-typed); font-weight: bold }

:global(:is(.upright, .one-column)) form { gap: 4px }
:global(:is(.upright, .one-column)) label { font-size: 0.9rem }
:global(:is(.upright, .one-column)) :is(input, .keys button) { height: 46px }

/* This panel has to stay within the --field-height of layouts/upright.css, so these words get one row. */
:global(.upright) .recent { flex-wrap: nowrap; overflow-x: auto; white-space: nowrap }

/* A flight leaves no room for a taller panel, so a complaint is no larger than the label, and a scroll bar goes. */
:global(.upright .in-flight) #complaint { font-size: 0.9rem }
:global(.upright .in-flight) .recent { scrollbar-width: none }

/* The strip is one row, with the ticker and any complaint beside the field. */
:global(.sideways) .sender {
  --keys-width: 13.5rem;

  /* This leaves room for the padding above and below. */
  --keys-height: calc(var(--strip-height) - 0.5rem);
  display: grid;
  align-content: center;
  padding: 4px calc(var(--keys-width) + 1.5rem) 4px 12px;
}

:global(.sideways) form { gap: 0 }
:global(.sideways) label { color: var(--faded-ink); font-size: 0.8rem; font-weight: normal; line-height: 1.1 }
:global(.sideways) .keys { position: absolute; right: 12px; bottom: 4px; gap: 6px; width: var(--keys-width) }
:global(.sideways) input { height: var(--keys-height); min-height: 0; font-size: 1.5rem }
:global(.sideways) .keys button { height: var(--keys-height); min-height: 0; min-width: 0; font-size: 1.1rem }
:global(.sideways) #complaint { font-size: 0.9rem; line-height: 1.2 }
