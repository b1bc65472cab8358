p, ul { margin: 0 0 8px }
.stations { display: grid; grid-template-columns: repeat(auto-fill, minmax(15rem, 1fr)); gap: 6px 12px }
figure { display: flex; gap: 8px; align-items: center; margin: 0 }
svg { flex: none; width: 84px }
figcaption { display: grid; margin: 0; color: var(--faded-ink); font-size: 0.85rem; line-height: 1.25 }
figcaption b { color: var(--ink); font-size: 1rem }
