form { display: grid; gap: 8px; margin: 0 }
label { font-weight: bold; font-size: 1rem }
.keys { display: flex; gap: 10px }

input {
  flex: 1;
  min-width: 0;
  height: 56px;
  border: 2px solid var(--faded-ink);
  background: #fffdf6;
  color: var(--ink);
  font: bold 2rem var(--font-typed);
  letter-spacing: 0.18em;
  text-align: center;
  text-transform: uppercase;
}

.keys button { height: 56px; min-width: 92px; font-size: 1.2rem }
#complaint { margin: 0; color: var(--red-ink); font-weight: bold }
.recent { display: flex; flex-wrap: wrap; gap: 0 10px; align-items: baseline; margin: 6px 0 0; color: var(--faded-ink); font-size: 0.9rem }
.recent button { font-family: var(--font-typed); font-weight: bold }

@media (max-width: 900px) and (orientation: portrait) {
  form { gap: 4px }
  label { font-size: 0.9rem }
  input, .keys button { height: 46px }
  .recent { flex-wrap: nowrap; overflow-x: auto; white-space: nowrap }
}

/* Here a verdict can take two lines. It gets the label's place, so that the desks stay in view. */
@media (max-width: 520px) and (orientation: portrait) {
  .has-verdict label { position: absolute; clip-path: inset(50%); width: 1px; height: 1px; overflow: hidden }
}
