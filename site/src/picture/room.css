text { text-anchor: middle }

.wall { fill: #d9b877; stroke: #4a2f1a; stroke-width: 5; transition: fill 0.5s }
.filled .wall { fill: #ffe3a0 }
.desk { fill: #5d3a20 }
.name { fill: #ffeec9; font: 17px var(--font-heading) }
.papers { stroke: #fffaf0; stroke-width: 4 }
.lamp-stem { fill: none; stroke: var(--brass-dark); stroke-width: 4 }
.lamp-shade { fill: #25694a }
.filled .lamp-shade { fill: #35b473; filter: drop-shadow(0 6px 7px white) }

.bubble { fill: #fffdf6; stroke: #4a2f1a; stroke-width: 2 }
.wanted { fill: var(--ink); font: bold 28px var(--font-typed); letter-spacing: 1px }
.filled .wanted { fill: var(--green-ink) }
.tick circle { fill: var(--green-ink); stroke: white; stroke-width: 2 }
.tick path { fill: none; stroke: white; stroke-width: 3; stroke-linecap: round; stroke-linejoin: round }

.features { fill: none; stroke: #21140c; stroke-width: 2.6; stroke-linecap: round }
.glasses { fill: #fff3; stroke: #21140c; stroke-width: 1.5 }
.query { fill: var(--red-ink); font: bold 34px var(--font-heading) }

@media (prefers-reduced-motion: no-preference) {
  .pleased .clerk { animation: hop 0.3s 4 alternate ease-out }
  .puzzled .clerk { animation: shake-head 0.5s 2 }
}

@keyframes hop { to { translate: 0 -6px } }
@keyframes shake-head { 25% { rotate: -7deg } 75% { rotate: 7deg } }
