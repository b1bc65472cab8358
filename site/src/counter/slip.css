ol { display: flex; flex-wrap: wrap; gap: 4px 0; margin: 0; padding: 0; list-style: none }
li { position: relative; display: grid; justify-items: center; margin: 0; line-height: 1.2 }
li + li { margin-left: 20px }
li + li::before { content: "›" / ""; position: absolute; left: -13px; bottom: 0; color: var(--faded-ink) }
small { color: var(--faded-ink); font-size: 0.8rem }
i { color: #1f3f75; font-weight: bold }
p { margin: 6px 0 0 }
.blank { color: var(--faded-ink); font-style: italic }
header { display: flex; align-items: baseline; justify-content: space-between; height: 24px }
