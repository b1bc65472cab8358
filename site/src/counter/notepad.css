.notepad { display: flex; flex-direction: column; padding: 4px 10px; overflow-y: auto; outline: none; background: #fffdf6; font-size: 1rem; line-height: 1.15 }
header { display: flex; gap: 4px; align-items: center; justify-content: space-between }
header button { flex: none; width: 26px; min-height: 26px; height: 26px }
p { margin: 0 }

form { display: flex; flex-direction: row; gap: 8px; align-items: center; margin: 2px 0 4px }
label { color: var(--faded-ink); font-size: 0.95rem }
input, form button { align-self: center; height: 30px; min-height: 0 }

input {
  --six-letters: 7.25rem;
  flex: 1;
  min-width: var(--six-letters);
  padding-inline: 4px;
  border: 2px solid var(--faded-ink);
  color: var(--graphite);
  font: italic 1.1rem var(--font-pencil);
  text-transform: uppercase;
}

#note-complaint { color: var(--red-ink); font-size: 0.95rem; font-weight: bold }
.blank { color: var(--faded-ink); font-size: 0.95rem; font-style: italic }

/* A shadow along the bottom shows that there are more notes, until the list is scrolled to its end. */
ul {
  margin: 0;
  padding: 0;
  overflow-y: auto;
  background:
    linear-gradient(#fffdf6 0 0) bottom / 100% 10px no-repeat local,
    linear-gradient(#0000, #0005) bottom / 100% 8px no-repeat;
  list-style: none;
}

li { display: flex; gap: 8px; align-items: center; min-height: 24px; margin: 0; border-top: 1px solid #9db8d6; font-size: 0.9rem; line-height: 1.1 }
li button { flex: none; min-height: 23px; font-size: inherit }
li button:first-of-type { margin-inline-start: auto }

.jotting { display: flex; flex: none; gap: 2px; align-items: center; min-width: 4.6rem }
.jotting b { color: var(--graphite); font: italic 0.95rem var(--font-pencil) }
.tick, .cross { display: flex; font-size: 1rem }
.tick { color: var(--green-ink) }
.cross { color: var(--red-ink) }

@media (pointer: coarse) {
  header button { width: 36px; height: 36px; margin: -5px -5px -5px 0 }
  header { padding-block: 5px; margin-top: -4px }
  input, form button { height: 36px }
  li { column-gap: 14px }
  li button { min-height: 30px }
}

/* Here a sentence goes under its note. During a flight, the rule gives way to the newest one. */
:global(.slim) li { flex-wrap: wrap; row-gap: 0 }
:global(.slim) .sentence { order: 1; width: 100%; margin: -3px 0 3px }
:global(.slim .in-flight) #rule { overflow: hidden; text-overflow: ellipsis; white-space: nowrap }

/* A phone on its side has more width than height, so the rule and the field share a row. */
:global(.sideways) .notepad {
  display: grid;
  grid-template:
    "rule form close" auto
    "complaint complaint complaint" auto
    "notes notes notes" minmax(0, auto) / minmax(0, 1fr) auto auto;
  column-gap: 8px;
  align-items: center;
  padding-block: 0;
  font-size: 0.9rem;
}

:global(.sideways) header { display: contents }
:global(.sideways) header button { grid-area: close }
:global(.sideways) #rule { grid-area: rule; padding-block: 3px }
:global(.sideways) input { flex: none; width: var(--six-letters) }
:global(.sideways) #note-complaint { grid-area: complaint }
:global(.sideways) :is(ul, .blank) { grid-area: notes; max-height: 100% }
:global(.sideways) .blank { padding-block: 3px }

/* With a touch screen's field, these margins make the row just the --strip-height of layouts/sideways.css. */
:global(.sideways) form { grid-area: form; margin: 4px 0 }

/* A flight leaves room for that row alone, so the newest note, or a complaint, gets the rule's place. */
:global(.sideways .in-flight) .notepad { grid-template: "notes form close" 100% / minmax(0, 1fr) auto auto }
:global(.sideways .in-flight) :is(#rule, li:has(.sentence) b) { display: none }
:global(.sideways .in-flight) #note-complaint { grid-area: notes }
:global(.sideways .in-flight) .notepad:has([aria-invalid="true"]) :is(ul, .blank) { visibility: hidden }
:global(.sideways .in-flight) li { min-height: var(--strip-height); border: 0; font-size: 0.8rem }
:global(.sideways .in-flight) .jotting { min-width: 0 }
