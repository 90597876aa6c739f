.ring { width: 100%; max-width: 28rem; margin: auto; overflow: visible }
text { text-anchor: middle }

.drum { fill: #4a3a1b; stroke: var(--dull-brass); stroke-width: 2 }
.hub { fill: var(--well); stroke: var(--dull-brass) }
.seam { stroke: var(--faint); stroke-dasharray: 3 4 }
.seam-label { fill: var(--faint); font-size: 12px }
.size { fill: var(--ink); font: 600 64px var(--font-heading) }
.unit { fill: var(--faint); font-size: 15px }
.needle path { fill: var(--brass) }
.needle line { stroke: var(--brass); stroke-width: 14; opacity: 0.25 }

.step { fill: #c2aa78; font-size: 12px }
.step.shared { fill: #fff6dd; font-weight: 700 }
.step text, .start text { dominant-baseline: central }

.arc { fill: none; stroke: var(--chime); stroke-linecap: round; opacity: 0.55; cursor: pointer }
.arc:hover, .arc.ringing, .arc.selected { opacity: 1 }

.start { pointer-events: none }
.start circle { fill: var(--chime); stroke: var(--panel); stroke-width: 1.5 }
.start text { fill: var(--night); font-size: 11px; font-weight: 700 }
