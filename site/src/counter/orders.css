ul { margin: 0; padding: 0; list-style: none }

li {
  display: flex;
  gap: 8px;
  align-items: center;
  min-height: 31px;
  margin: 0;
  border-top: 1px dashed #6a5a4566;
}

.request { flex: 1 }
.filled .request { color: var(--green-ink) }
.hint { color: #14616a; white-space: nowrap }
.hint b { word-spacing: -0.5em }
button { min-height: 25px; padding: 0 10px; border: 1px solid #6a5a4588; background: #fffdf6 }

@media (pointer: coarse) {
  li { min-height: 44px }
  button { min-height: 36px }
}
