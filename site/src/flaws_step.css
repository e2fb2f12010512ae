.kinds { display: grid; grid-template-columns: repeat(auto-fit, minmax(14rem, 1fr)); gap: 0.5rem }
.kinds label {
  position: relative; display: flex; align-items: center; gap: 0.65rem; width: auto; margin: 0; padding: 0.55rem;
  border: 1px solid var(--border); border-radius: var(--radius); cursor: pointer;
}
.kinds label:hover { background: var(--muted) }
.kinds label:has(:checked) { border-color: var(--ring); box-shadow: 0 0 0 1px var(--ring); background: var(--selected) }
.kinds label:has(:focus-visible) { outline: 2px solid var(--ring); outline-offset: 2px }
.kinds input { position: absolute; inset: 0; width: 100%; height: 100%; margin: 0; opacity: 0; cursor: pointer }
.kinds svg { flex: none; width: 2.9rem; height: auto; border-radius: 5px; background: #10161f }
.kinds rect { fill: #364254 }
.kinds path { fill: none; stroke: var(--kind); stroke-width: 2.4; stroke-linecap: round; stroke-linejoin: round }
.kinds b { font-weight: 600 }
.kinds small { display: block; font-size: 0.8rem; color: var(--muted-foreground) }

.receipt { color: var(--success); font-weight: 500 }
