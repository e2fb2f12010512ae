.wall { width: 100%; max-width: 30rem }
.steel { fill: light-dark(#cdd4dd, #3a4657) }
.weld { fill: light-dark(#a3afbf, #566478) }
.notch { fill: var(--kind); stroke: var(--foreground) }
.limit { stroke: var(--grind); stroke-width: 1.5; stroke-dasharray: 5 4 }
.wall text { font-size: 13px; dominant-baseline: central; fill: var(--muted-foreground) }
.wall .limit-label { fill: var(--grind); font-weight: 600 }

.stakes { display: grid; grid-template-columns: 1fr 1fr; gap: 0.75rem; margin: 0 }
.stakes div { padding: 0.6rem 0.8rem; border-radius: var(--radius); background: color-mix(in srgb, var(--tone) 9%, transparent) }
.stakes dt { font-size: 0.85rem; color: var(--muted-foreground) }
.stakes dd { margin: 0; font: 700 1.3rem var(--font-heading); color: var(--tone) }
