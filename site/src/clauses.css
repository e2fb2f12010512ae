header { display: flex; flex-wrap: wrap; align-items: center; gap: 0.5rem 1.25rem }
hgroup { flex: 1 1 22rem }
.outcome { margin: 0; color: var(--muted-foreground) }
.outcome b { font: 700 1.25rem var(--font-heading); text-transform: uppercase; color: var(--tone) }
h3 { margin: 0; font-size: 1rem }

.clauses {
  display: grid; grid-template-columns: repeat(auto-fill, minmax(15rem, 1fr)); gap: 0.75rem;
  margin: 0.25rem 0 0.75rem; padding: 0; list-style: none;
}
.clauses li {
  display: flex; flex-direction: column; gap: 0.35rem; margin: 0; padding: 0.85rem;
  border: 1px solid var(--border); border-radius: var(--radius); font-size: 0.93rem;
}
.clauses p { margin: 0 }
.clauses .deciding { border-color: var(--tone); background: color-mix(in srgb, var(--tone) 7%, transparent) }
.deciding h3 { color: var(--tone) }
.deciding h3::after { content: " · decides"; font-weight: 400 }

.settings { display: flex; flex-wrap: wrap; gap: 0.75rem; margin-top: auto; padding-top: 0.25rem; color: var(--muted-foreground) }
.settings label { flex: 1 1 0; min-width: 0; font-size: 0.85rem; color: inherit }
.settings .choice { flex-basis: 100% }
.choice select { color: var(--foreground) }
.input { width: 9rem; max-width: 100%; white-space: nowrap }
.input input { min-width: 0; color: var(--foreground) }
.kind::before { content: ""; display: inline-block; width: 0.75rem; height: 0.75rem; margin-right: 0.5rem; border-radius: 50%; background: var(--kind) }

.in-force { display: none }

@media print {
  .settings, .input { display: none }
  .in-force { display: inline }
}
