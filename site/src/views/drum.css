.axle { fill: #596078 }
.collar { fill: #0d0f17; opacity: 0.5 }
.rule { stroke: #1c1406; opacity: 0.3 }
.seam { stroke: #f3e3b8; stroke-dasharray: 5 5; opacity: 0.7 }
.tooth { stroke: #17110a; opacity: 0.75 }

.pin line { stroke: #231906; stroke-width: 5.5; stroke-linecap: round }
.pin circle { fill: #f0e6cd }
.pin.in-tune circle { fill: var(--chime); stroke: #fff; stroke-width: 1.2; r: 5px }

.start circle { fill: var(--chime) }
.start text { fill: var(--night); font-size: 11px; font-weight: 700; text-anchor: middle; dominant-baseline: central }
