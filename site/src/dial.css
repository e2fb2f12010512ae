.dial { display: block; width: 100%; user-select: none }
text { text-anchor: middle; dominant-baseline: central; fill: var(--box-ink) }

.edge { stop-color: var(--steel-edge) }
.crown { stop-color: var(--steel-crown) }
.bead { fill: none; stroke: url(#steel) }
.ripples { fill: none; stroke: var(--box); stroke-opacity: 0.35; stroke-width: 1.2 }

.tape circle, .tape path { fill: none; stroke: var(--box-line); stroke-width: 1.5 }
.tape text { font-size: 14px; fill: var(--box-muted) }
.tape .zero path { fill: var(--box-ink); stroke: none }
.tape .zero text { fill: var(--box); font-size: 16px; font-weight: 700 }

pattern rect { fill: var(--earlier) }
.earlier { fill: url(#hatch); stroke: var(--earlier); stroke-width: 1.5 }
.section { fill: var(--grind); fill-opacity: 0.42; stroke: var(--grind); stroke-width: 3 }
.letter { font: 700 22px var(--font-heading); fill: var(--grind) }
.worst { fill: var(--worst) }
.group { fill: none; stroke: var(--box-ink); stroke-width: 1.5; stroke-dasharray: 4 3 }
.draft { fill: var(--box-ink); fill-opacity: 0.3; stroke: var(--box-ink); stroke-width: 2 }
.cut-line { fill: none; stroke: var(--tone); stroke-width: 5; stroke-dasharray: 16 9 }

.flaw .mark { fill: var(--kind); stroke: #10161f; stroke-width: 1 }
.flaw .leader { stroke: var(--kind); stroke-opacity: 0.55 }
.flaw circle { fill: var(--kind) }
.flaw text { fill: #10161f; font-size: 16px; font-weight: 700 }

.name {
  overflow: hidden; text-overflow: ellipsis; white-space: nowrap; text-align: center;
  font-size: 16px; line-height: 28px; color: var(--box-muted);
}
.girth { font-size: 16px; fill: var(--box-muted) }
.headline { font: 700 44px var(--font-heading); text-transform: uppercase; fill: var(--tone) }
.count { font: 700 36px var(--font-heading) }
.forecast { font-size: 16px; fill: var(--tone) }
.tone-open .headline { font-size: 28px }

.legend {
  display: flex; flex-wrap: wrap; justify-content: center; gap: 0.25rem 1.1rem;
  margin: 0; padding: 0; list-style: none; font-size: 0.8rem; color: var(--box-muted);
}
.legend li { display: flex; align-items: center; gap: 0.4rem; margin: 0 }
.legend i { width: 1.2rem; height: 0.75rem }
.key-section { border: 2px solid var(--grind); background: color-mix(in srgb, var(--grind) 42%, transparent) }
.key-earlier {
  border: 1px solid var(--earlier);
  background: repeating-linear-gradient(135deg, var(--earlier) 0 1.5px, transparent 0 5px);
}
.key-group { border: 1px dashed var(--box-ink) }
.legend .key-worst { height: 4px; background: var(--worst) }

@media (max-width: 30rem) {
  .tape text, .name, .girth, .forecast { font-size: 19px }
  .flaw text { font-size: 20px }
}
