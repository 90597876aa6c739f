/* Each thing has a color by day, which fades toward the night's as --darkness rises. */
.castle {
  position: absolute;
  width: 100%;
  height: 100%;
  --zenith: color-mix(in srgb, #0a1030 var(--darkness), #4f93d6);
  --haze: color-mix(in srgb, #222c5c var(--darkness), #c3e2f5);
  --horizon: color-mix(in srgb, #ffa866 var(--twilight), var(--haze));
}

.zenith { stop-color: var(--zenith) }
.horizon { stop-color: var(--horizon) }
.stars, .moon { fill: #f4f0dc }
.sun { fill: color-mix(in srgb, #ffd98c var(--twilight), #fff8d9) }

.far-hills { fill: color-mix(in srgb, #171f45 var(--darkness), #7ba596) }
.near-hills { fill: color-mix(in srgb, #101a30 var(--darkness), #55875c) }
.wall { fill: color-mix(in srgb, #272b48 var(--darkness), #b9a88e) }
.tower { fill: color-mix(in srgb, #333858 var(--darkness), #dbcbae) }
.roof { fill: color-mix(in srgb, #1b1830 var(--darkness), #a14f43) }
.flag { fill: color-mix(in srgb, #4c4432 var(--darkness), #f2c14e) }
.shade { fill: #1c1630; opacity: 0.16 }
.gate { fill: #2a2030 }
.window { fill: color-mix(in srgb, #ffd479 var(--darkness), #3b3345) }
.peal { fill: #ffe08f }

.dial { fill: #fbf3dc; stroke: #b98a2c; stroke-width: 3.5 }
.clock line { stroke: #2a2030; stroke-width: 1.5; stroke-linecap: round }
.clock .hour-hand { stroke-width: 4 }
.clock .minute-hand { stroke-width: 2.4 }

.water { fill: color-mix(in srgb, var(--horizon) 22%, color-mix(in srgb, #0a122e var(--darkness), #2f6ea3)) }
.reflection { fill: #0b1230; opacity: 0.18 }
.ripples { stroke: var(--horizon); stroke-width: 1.5; stroke-linecap: round; opacity: 0.5 }

.swans { --white: color-mix(in srgb, #9aa3c7 var(--darkness), #fff) }
.feathers { fill: var(--white) }
.neck { fill: none; stroke: var(--white); stroke-width: 3.4; stroke-linecap: round }
.beak { fill: #f08a3c }

.swan { transition: translate 7s ease-in-out }
.first { translate: 118px 268px }
.second { translate: 72px 280px; scale: 0.85 }
.third { translate: 392px 274px; scale: -1 1 }
.feeding .swan { transition-duration: 2.5s }
.feeding .first { translate: 216px 256px }
.feeding .second { translate: 186px 266px }
.feeding .third { translate: 266px 258px }

@media (prefers-reduced-motion: reduce) {
  .swan, .feeding .swan { transition: none }
}
