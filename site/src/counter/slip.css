header { display: flex; align-items: baseline; justify-content: space-between; height: 22px }

ol { display: flex; flex-wrap: wrap; gap: 3px 0; margin: 0; padding: 0; list-style: none }
li { position: relative; display: grid; justify-items: center; margin: 0 18px 0 0; line-height: 1.15 }
li:not(:last-child)::after { content: "›" / ""; position: absolute; right: -12px; bottom: 1px; color: var(--faded-ink) }
small { color: var(--faded-ink); font-size: 0.8rem }
i { color: #1f3f75; font-weight: bold }

p { margin: 4px 0 0; line-height: 1.3 }
.blank { color: var(--faded-ink); font-style: italic }
[role="status"] { color: var(--red-ink); font-weight: bold }
[role="status"].delivered { color: var(--green-ink) }
