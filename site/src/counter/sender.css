form { display: grid; gap: 8px; margin: 0 }
label { font-weight: bold; font-size: 1rem }
.keys { display: flex; gap: 10px }

input {
  flex: 1;
  min-width: 0;
  height: 56px;
  padding: 0;
  border: 2px solid var(--faded-ink);
  background: #fffdf6;
  color: var(--ink);
  font: bold 2rem var(--font-typed);
  letter-spacing: 0.18em;
  text-align: center;
  text-transform: uppercase;
}

.keys button { height: 56px; min-width: 92px; font-size: 1.2rem }
#complaint { margin: 0; color: var(--red-ink); font-weight: bold }
.recent { display: flex; flex-wrap: wrap; gap: 0 10px; align-items: baseline; margin: 6px 0 0; color: var(--faded-ink); font-size: 0.9rem }
.recent button { font-family: var(--font-typed); font-weight: bold }

@media (max-width: 900px) and (orientation: portrait), (max-width: 660px) {
  form { gap: 4px }
  label { font-size: 0.9rem }
  input, .keys button { height: 46px }
}

@media (max-width: 900px) and (orientation: portrait) {
  .recent { flex-wrap: nowrap; overflow-x: auto; white-space: nowrap }

  /* A flight leaves no room for a taller field, so a complaint gets the label's place, and a scroll bar goes. */
  :global(.in-flight) form:has([aria-invalid="true"]) label { position: absolute; clip-path: inset(50%); width: 1px; height: 1px; overflow: hidden }
  :global(.in-flight) #complaint { font-size: 0.9rem }
  :global(.in-flight) .recent { scrollbar-width: none }
}

/* Here a verdict can take two lines. It gets the label's place, so that the desks stay in view. */
@media (max-width: 520px) and (orientation: portrait) {
  .has-verdict label { position: absolute; clip-path: inset(50%); width: 1px; height: 1px; overflow: hidden }
}

/* The strip is one row, with the ticker and any complaint beside the field. */
:global(.sideways) .sender { display: grid; align-content: center; padding: 4px 15rem 4px 12px }
:global(.sideways) form { gap: 0 }
:global(.sideways) label { color: var(--faded-ink); font-size: 0.8rem; font-weight: normal; line-height: 1.1 }
:global(.sideways) .keys { position: absolute; right: 12px; bottom: 4px; gap: 6px; width: 13.5rem }
:global(.sideways) input { height: 2.25rem; min-height: 0; font-size: 1.5rem }
:global(.sideways) .keys button { height: 2.25rem; min-height: 0; min-width: 0; font-size: 1.1rem }
:global(.sideways) #complaint { font-size: 0.9rem; line-height: 1.2 }

/* A verdict or a complaint gets the label's place. */
:global(.sideways) :is(.has-verdict, form:has([aria-invalid="true"])) label {
  position: absolute;
  clip-path: inset(50%);
  width: 1px;
  height: 1px;
  overflow: hidden;
}
