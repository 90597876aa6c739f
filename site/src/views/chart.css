header p { margin-inline-end: auto; font-size: 0.85rem }
header button { align-self: center }
.scroller { container-type: inline-size }
.sheet { display: grid; grid-template-columns: max-content 1fr; min-width: min-content }
.chart { display: block; grid-area: 1 / 2; width: 100% }
text { text-anchor: middle; dominant-baseline: central }

.overlap { fill: var(--brass); opacity: 0.09 }
.seam { stroke: var(--faint); stroke-dasharray: 3 4 }
.step-number { fill: var(--faint); font-size: 10px }
.letter { font-size: 13px; font-weight: 600 }
.pin rect { fill: #5b471f }
.pin .letter { fill: #fff6dd }
.again { opacity: 0.45 }

.tune { cursor: pointer; fill: var(--chime) }
.bar { opacity: 0.2 }
.tune:hover .bar { opacity: 0.32 }
.now { fill: var(--night) }

.labels {
  position: sticky;
  left: 0;
  z-index: 1;
  display: flex;
  flex-direction: column;
  grid-area: 1 / 1;
  max-width: 45cqw;
  padding-right: 0.75rem;
  background: var(--panel);
}

ol { display: grid; flex-basis: 0; grid-auto-rows: minmax(0, 1fr); min-height: 0; margin: 0; padding: 0; list-style: none }

li {
  display: grid;
  grid-template-columns: auto minmax(0, 1fr);
  place-content: center start;
  align-items: center;
  column-gap: 0.5rem;
  margin: 0;
  font-size: 0.85rem;
  line-height: 1.15;
  white-space: nowrap;
}

.mark { grid-row: span 2 }
strong { overflow: hidden; color: var(--chime); text-overflow: ellipsis }
small { color: var(--faint); font-size: 0.8rem }

/* A phone has no width to spare, so the labels lie over the chart, each just above its bar. */
@media (max-width: 48rem) {
  .sheet { grid-template-columns: 1fr }
  .chart { grid-area: 1 / 1 }
  .labels { width: 100cqw; max-width: none; padding: 0; background: none; pointer-events: none }
  li { display: flex; justify-content: start; min-width: 0; column-gap: 0.35rem; translate: 0 -48%; font-size: 0.8rem }
  .mark { width: 1rem; height: 1rem; font-size: 0.7rem }
}
