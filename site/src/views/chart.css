header p { font-size: 0.85rem }
.scroller { overflow-x: auto }
.chart { display: block; width: 100% }
text { text-anchor: middle; dominant-baseline: central }

.overlap { fill: var(--brass); opacity: 0.09 }
.seam { stroke: var(--faint); stroke-dasharray: 3 4 }
.step-number { fill: var(--faint); font-size: 10px }
.letter { font-size: 13px; font-weight: 600 }
.pin rect { fill: #5b471f }
.pin .letter { fill: #fff6dd }
.again { opacity: 0.45 }

.tune { cursor: pointer; fill: var(--chime) }
.bar { opacity: 0.2 }
.tune:hover .bar { opacity: 0.32 }
.start { font-size: 11px; font-weight: 700 }
.start, .now { fill: var(--night) }
