text { text-anchor: middle }

.wake { fill: none; stroke: #ffe9a8; stroke-width: 6; stroke-linecap: round; stroke-linejoin: round; opacity: 0.5 }
.gust { stroke: white; stroke-width: 2.5; stroke-linecap: round }
.cap { fill: var(--brass-light); stroke: #3c2a0c; stroke-width: 2.5 }
.sleeve { fill: #e0492f; stroke: #3c2a0c; stroke-width: 2.5 }
.glint { stroke: #fff9; stroke-width: 3; stroke-linecap: round }

.letters, .blast { pointer-events: none }
.tile rect { fill: #fffdf6; stroke: #3c2a0c; stroke-width: 2 }
.tile text { fill: var(--ink); font: bold 28px var(--font-typed) }
.meddled rect { fill: #ffd95e }

.flash { fill: #ffd95e; stroke: #e0492f; stroke-width: 6; stroke-linejoin: round }
.pop { fill: var(--red-ink); font: italic bold 32px var(--font-heading) }
.scrap { fill: #fffdf6 }
