header { display: flex; flex-wrap: wrap; align-items: baseline; justify-content: space-between; gap: 0.25rem 1rem }
header p { margin: 0; color: var(--box-muted) }
svg { display: block; width: 100%; height: 100% }
svg * { vector-effect: non-scaling-stroke }

.graph { display: grid; grid-template-rows: auto 6rem }
.graph span { order: -1; font-size: 0.8rem; color: var(--box-muted) }
.area { fill: var(--worst); fill-opacity: 0.13 }
.excess { fill: light-dark(#c11f38, #ff6b7d); fill-opacity: 0.75 }
polyline { fill: none; stroke: var(--worst); stroke-width: 2; stroke-linejoin: round }
.limit { stroke: var(--box-muted); stroke-dasharray: 5 4 }

.strip { position: relative; height: 4.25rem; margin-top: 0.25rem }
.strip b { position: absolute; top: 0.6rem; padding-left: 0.3rem; font: 700 1rem var(--font-heading) }
.steel { fill: var(--steel-edge) }
.worst { fill: var(--worst) }
.earlier { fill: var(--earlier); fill-opacity: 0.3; stroke: var(--earlier) }
.section { fill: var(--grind); fill-opacity: 0.42; stroke: var(--grind); stroke-width: 2 }
.flaw { fill: var(--kind); stroke: var(--kind) }

.ruler { position: relative; height: 1.3rem; overflow: hidden; font-size: 0.75rem; color: var(--box-muted) }
.ruler span { position: absolute; padding: 0.2rem 0 0 0.2rem; border-left: 1px solid var(--box-line) }

@media (max-width: 36rem) {
  .ruler span:nth-child(even) { display: none }
}
