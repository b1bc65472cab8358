p { display: none; margin: 0 0 4px; font-size: 0.9rem; line-height: 1.2 }
.goals { flex-wrap: wrap; gap: 0 10px; align-items: baseline; color: var(--faded-ink) }
.goals b { color: var(--ink) }
.goals b.delivered { color: var(--green-ink) }
.goals b.delivered::after { content: "✓" }
.outcome { color: var(--red-ink); font-weight: bold }
.outcome.delivered { color: var(--green-ink) }

:global(.phone) p { display: flex }
:global(.sideways) p { margin: 0 }
