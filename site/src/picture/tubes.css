.tube path { fill: none; stroke-linejoin: round }
.shadow { stroke: #0007; stroke-width: 28; translate: 3px 7px }
.rim { stroke: #a9d6cf; stroke-width: 24 }
.glass { stroke: #2f5f60; stroke-width: 20 }
.shine { stroke: #fff3; stroke-width: 3; translate: -5px -5px }
.arrow { stroke: #cdeee8; stroke-width: 2.5; stroke-linecap: round }
.elbow-rim { stroke: var(--brass-dark); stroke-width: 30 }
.elbow { stroke: var(--brass); stroke-width: 24 }
.elbow-shine { stroke: var(--brass-light); stroke-width: 7 }

.horn { fill: var(--brass); stroke: var(--brass-dark); stroke-width: 3 }
.throat { fill: #1b1208 }
.inlet-name { fill: #3c2a0c; font: bold 15px var(--font-heading); text-anchor: middle }
