.notice { display: grid; place-items: center; min-height: 50px; padding: 6px 12px 0 }
p { margin: 0 }
.remark { color: #e9e2cc; font-size: 1.05rem; font-style: italic; text-align: center }

/* layouts/upright.css scrolls a machine clear of this, so keep its margin in step with this height. */
.finished {
  z-index: 1;
  display: flex;
  flex-wrap: wrap;
  gap: 4px 16px;
  align-items: center;
  justify-content: center;
  padding: 4px 6px 4px 16px;
  border-radius: 9px;
  background: var(--paper);
  box-shadow: 0 0 28px #ffd95e99;
  color: var(--green-ink);
  font-size: 1.15rem;
}

.confetti { position: absolute; inset: 0; z-index: 1; overflow: hidden; pointer-events: none }
i { position: absolute; top: -30px; width: 16px; height: 22px; background: var(--paper) }
i:nth-child(3n) { background: #ffd95e }
i:nth-child(4n) { width: 22px; height: 14px; background: #f6b3a4 }

@media (prefers-reduced-motion: no-preference) {
  i { animation: flutter 2.4s ease-in }
  i:nth-child(2n) { animation-duration: 3s }
}

@keyframes flutter { to { top: 100%; translate: 50px 0; rotate: 1 1 0.4 900deg } }
