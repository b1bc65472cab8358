.sheet-of-paper { width: 36rem; border: 4px double var(--brass-dark); background: var(--paper); color: var(--ink) }
header { display: flex; align-items: center; justify-content: space-between; margin-bottom: 6px }
h2 { margin: 0; font-size: 1.5rem }
