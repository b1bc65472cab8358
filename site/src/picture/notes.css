.note, .unwritten { cursor: pointer }
text { font: italic 20px var(--font-pencil) }

.note rect { fill: #eef0f2 }
.note text { fill: var(--graphite); stroke: var(--graphite); stroke-width: 0.6 }
.mark { fill: none; stroke-width: 3.2; stroke-linecap: round; stroke-linejoin: round }
.ticked { stroke: var(--green-ink) }
.crossed { stroke: var(--red-ink) }

.unwritten rect { fill: #1a2a2c; stroke: #b9c4c4; stroke-width: 1.2; stroke-dasharray: 5 4 }
.unwritten text { fill: #d5dddd }
.unwritten:hover rect { fill: #3c5254 }
.wood { fill: #f0d9b5 }
.paint { fill: #f5c531 }
.eraser { fill: #f08f9a }
