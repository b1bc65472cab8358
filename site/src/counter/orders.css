ul { margin: 0; padding: 0; list-style: none }

li {
  display: flex;
  gap: 8px;
  align-items: center;
  min-height: 31px;
  margin: 0;
  border-top: 1px dashed #6a5a4566;
}

/* Where a row is narrow, its hint goes under the request. */
.particulars { display: flex; flex: 1; flex-wrap: wrap; gap: 0 8px; align-items: baseline; justify-content: space-between; line-height: 1.25 }

.filled .request { color: var(--green-ink) }
.hint { color: #14616a; white-space: nowrap }
.hint b { word-spacing: -0.5em }
button { min-height: 25px; padding: 0 10px; border: 1px solid #6a5a4588; background: #fffdf6 }
button[aria-pressed="true"] { background: #14616a; color: white }

@media (pointer: coarse) {
  li { min-height: 44px }
  button { min-height: 36px }
}
