header {
  display: grid;
  grid-template-columns: 1fr auto 1fr;
  gap: 6px 16px;
  align-items: center;
  padding: 8px 16px;
  border-bottom: 3px solid var(--brass-dark);
  color: var(--brass-light);
}

h1 { margin: 0; font-size: 1.45rem; font-style: italic; letter-spacing: 0; line-height: 1.1 }
nav, .tools { display: flex; gap: 6px; align-items: center; justify-content: center }
.tools { gap: 0; justify-content: end }

.lift {
  display: grid;
  flex: none;
  place-items: center;
  width: 36px;
  height: 36px;
  border: 2px solid var(--brass-dark);
  border-radius: 50%;
  background: radial-gradient(circle at 35% 30%, var(--brass-light), var(--brass));
  color: #33230a;
  font-size: 1.2rem;
}

.lift[aria-disabled="true"] { opacity: 0.35 }

.indicator {
  width: 17.5rem;
  border: 2px solid var(--brass-dark);
  border-radius: 18px;
  background: #120b06;
  color: var(--paper);
  font-size: 1rem;
}

.indicator b { color: #ffc94d }
.indicator span { overflow: hidden; text-overflow: ellipsis }
.tools button { padding: 0 10px; border: 0; background: none; box-shadow: none; color: inherit; font-size: 1rem }
.tools button:hover { background: #fff2 }
:focus-visible { outline-color: var(--brass-light) }

@media (max-width: 760px) {
  header { grid-template-columns: 1fr auto; padding: 6px 10px }
  h1 { font-size: 1.05rem }
  nav { grid-area: 2 / 1 / 3 / 3 }
  .indicator { flex: 1; width: 0; min-width: 0 }
  .tools button { padding: 0 8px }
}
