text { text-anchor: middle; font-family: var(--font-heading); font-weight: bold }
.shadow { fill: #0007; translate: 3px 7px }
.station { cursor: help }
.machine, .machine .station { outline: none; cursor: pointer }

.enamel { fill: #1f3f75; stroke: #e9eef7; stroke-width: 3.5; stroke-linejoin: round }
.small-words { fill: #d5e1f7; font-size: 17px; font-weight: normal }
.large-word { fill: white; font-size: 31px }

.exit rect { stroke: #10201f; stroke-width: 2 }
.exit text { fill: #14201c; font-size: 17px }
.yes rect { fill: #9fe0a2 }
.no rect { fill: #f6b3a4 }

.casing { fill: #8c2f27; stroke: var(--brass); stroke-width: 3.5 }
.window { fill: var(--paper); stroke: #4d1713; stroke-width: 2 }
.plate { fill: #ffeec9; font-size: 18px }
.blank { fill: #6b5d49 }
.marked { fill: var(--red-ink) }
.stroke { fill: none; stroke: var(--red-ink); stroke-width: 3; stroke-linecap: round; stroke-linejoin: round }
.hop { stroke-width: 2 }
.cut { stroke: var(--ink); stroke-width: 2; stroke-dasharray: 4 5 }
.letter { fill: var(--ink); font-size: 29px }
.vowels { fill: var(--ink); font: bold 22px var(--font-typed); letter-spacing: 6px; translate: 3px 0 }
.plus-one { fill: white; font-size: 20px }

.machine:is(:hover, :focus-visible) :is(.enamel, .casing) { stroke: white; stroke-width: 7 }
.machine:focus-visible :is(.enamel, .casing) { stroke-dasharray: 14 7 }
.machine[aria-expanded="true"] :is(.enamel, .casing) { stroke: #c9a8ff; stroke-width: 9 }

.busy .enamel { fill: #2f66c4; stroke: #ffd95e }
.busy .casing { fill: #c4412f; stroke: #ffd95e }

@media (prefers-reduced-motion: no-preference) {
  .busy .station { animation: rattle 0.14s infinite }
  .busy .junction { animation: ponder 0.5s }
}

@keyframes rattle { 25% { rotate: -2deg } 75% { rotate: 2deg } }
@keyframes ponder { 40% { scale: 1.09 } }
