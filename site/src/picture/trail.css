.trail { fill: none; stroke: #ffe9a8; stroke-width: 6; stroke-linejoin: round; opacity: 0.5 }

.scorch { fill: #ffd95e; stroke: #e0492f; stroke-width: 6; stroke-linejoin: round }

.label rect { fill: #ffe9a8; stroke: #3c2a0c; stroke-width: 2 }
.label text { fill: var(--ink); font: bold 22px var(--font-typed); text-anchor: middle }
.torn rect { fill: #2b1410; stroke: #ff8a70; stroke-dasharray: 7 4 }
.torn text { fill: #ffb4a2 }

.hinted { fill: none; stroke: #7dfcff; stroke-width: 9; stroke-linecap: round; stroke-dasharray: 0 20 }

@media (prefers-reduced-motion: no-preference) {
  .hinted { animation: march 0.7s linear 10 }
}

@keyframes march { to { stroke-dashoffset: -20 } }
