ul { margin: 0; padding: 0; list-style: none }

li {
  display: grid;
  grid-template-columns: 1fr auto auto;
  gap: 0 8px;
  align-items: center;
  min-height: 33px;
  margin: 0;
  border-top: 1px dashed #6a5a4566;
}

.filled .request { color: var(--green-ink) }
