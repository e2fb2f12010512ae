.step h2.verdict { font-size: 3.25rem; line-height: 1; text-transform: uppercase; color: var(--tone) }
.reason { font-size: 1.1rem }

blockquote {
  margin: 0; padding: 0.75rem 1rem; border: 0; border-radius: var(--radius);
  background: color-mix(in srgb, var(--tone) 9%, transparent); color: var(--foreground);
}
cite { font-style: normal; font-weight: 600; color: var(--tone) }

.step .sections-heading { margin: 0; font: 700 1.2rem var(--font-heading); break-after: avoid }
.sections { display: grid; gap: 0.6rem; margin: 0; padding: 0; list-style: none }
.sections li { display: flex; align-items: center; gap: 0.75rem; margin: 0; break-inside: avoid }
.sections b {
  display: grid; place-items: center; flex: none; width: 2.25rem; height: 2.25rem;
  border: 2px solid var(--grind); border-radius: 6px; font: 700 1.2rem var(--font-heading); color: var(--grind);
}
.sections small { display: block; color: var(--muted-foreground) }
.repaired-before { margin: 0; font-size: 0.9rem; font-weight: 500; color: var(--earlier) }

.approval, .moved-zero, .too-crowded { font-weight: 600 }
.find-shortest { align-self: start }

.gauges { display: grid; grid-template-columns: repeat(auto-fit, minmax(11rem, 1fr)); gap: 1rem 1.5rem; margin-top: auto }
.gauge small { color: var(--muted-foreground) }
.gauge strong { font: 700 1.4rem var(--font-heading) }
.bar { position: relative; height: 8px; margin-top: 0.4rem; background: var(--accent) }
.bar span { display: block; height: 100%; background: var(--input) }
.bar i { position: absolute; top: -3px; width: 2px; height: 14px; margin-left: -1px; background: var(--foreground) }
.over .bar span { background: var(--destructive) }
.over strong { color: var(--destructive) }

.step footer { align-items: center; margin-top: 0; padding-top: 1rem; border-top: 1px solid var(--border) }
.facts { flex: 1 1 14rem; overflow-wrap: anywhere; color: var(--muted-foreground) }
