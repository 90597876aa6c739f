.machine { display: block; width: 100% }
.post { fill: #33261c }
.beam { fill: #4b3524 }
.rail { fill: #2c3142 }
.iron { fill: #6b7186 }

.bell text { fill: #3a2a0c; font: 700 17px var(--font-heading); text-anchor: middle }
.glow { fill: #fff6d6 }
.ripple { fill: none; stroke: #ffe9ad; stroke-width: 1.5 }

.rod { fill: none; stroke: #939bb3; stroke-width: 3; stroke-linecap: round; stroke-linejoin: round }
.head, .tip { fill: #c9cfdf }
.pivot { fill: var(--brass); stroke: var(--well); stroke-width: 1.5 }
.cocked .rod { stroke: #eef1f8 }

/* Between chimes the tips swing aside, so that the pins pass without ringing. */
.tip { transition: rotate 0.12s }
.tip.clear { rotate: -65deg }
