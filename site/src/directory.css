ul { margin: 0; padding: 0; list-style: none }
li { margin: 0; border-top: 1px dashed #6a5a4566 }

a {
  display: grid;
  grid-template-columns: 1.6rem 1fr auto;
  gap: 8px;
  align-items: center;
  padding: 7px 8px;
  color: inherit;
  text-decoration: none;
}

a:hover, a[aria-current] { background: #d2a44744 }
b { color: var(--red-ink); text-align: center }
.done { color: var(--green-ink); white-space: nowrap }
.night, .night:hover { border-radius: 4px; background: #1c2444; color: #e8ecff }
.night b { color: var(--brass-light) }
.night small { color: inherit }
button { margin-top: 8px }

@media (max-width: 480px) {
  a { gap: 0 4px; padding-inline: 2px; font-size: 0.9rem }
  a :global(.stars) { font-size: 0.7rem }
  .night small { grid-column: 2 / -1 }
}
