ul { margin: 0; padding: 0; list-style: none }

li {
  display: grid;
  grid-template-columns: 1fr auto;
  gap: 0 8px;
  align-items: center;
  min-height: 33px;
  margin: 0;
  border-top: 1px dashed #6a5a4566;
}

.filled .request { color: var(--green-ink) }
button { min-height: 26px; padding: 0 12px; background: #fffdf6 }
.hint { grid-column: 1 / -1; margin-top: -4px; color: #14616a }
