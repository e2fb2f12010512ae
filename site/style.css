@import "stet/look";

@palette { color: #d9560f; gray: cool; buttons: ink }

:root {
  --radius: 8px;
  --font-size: 15px;
  --font-heading: "Bahnschrift", "DIN Alternate", "Roboto Condensed", "Liberation Sans Narrow", "Arial Narrow", sans-serif;

  /* The drawings are dark in either theme, like film on a viewer. On paper they're light. */
  --box: light-dark(#fff, #10161f);
  --box-ink: light-dark(#10161f, #eef2f7);
  --box-muted: light-dark(#4d5a6b, #9dabbd);
  --box-line: light-dark(#a9b4c2, #435063);
  --steel-edge: light-dark(#cdd4dd, #273140);
  --steel-crown: light-dark(#f0f3f6, #566478);
  --grind: light-dark(#c94a05, #ff7a33);
  --earlier: light-dark(#3d6db3, #8fb4ee);
  --worst: light-dark(#a87900, #f5ce58);
}

html, body { background: var(--sidebar) }

.tone-accept { --tone: light-dark(#147a45, #5fdc9a) }
.tone-repair { --tone: light-dark(#bd4504, #ff8d4d) }
.tone-cut-out { --tone: light-dark(#c11f38, #ff6b7d) }
.tone-open { --tone: light-dark(#2360b8, #8fc1ff) }

.kind-crack { --kind: #ff7d8f }
.kind-fusion { --kind: #d3a5ff }
.kind-penetration { --kind: #7cc4ff }
.kind-slag { --kind: #f7e08a }
.kind-porosity { --kind: #6fe3d2 }
.kind-undercut { --kind: #b4e876 }

.page { max-width: 78rem; margin-inline: auto; padding: 1.25rem clamp(0.75rem, 3vw, 2rem) 3rem }

.masthead { display: flex; flex-wrap: wrap; align-items: center; justify-content: space-between; gap: 0.75rem; margin-bottom: 1.25rem }
.masthead h1 { font-size: 1.9rem; font-weight: 700; text-transform: uppercase; letter-spacing: 0.02em }

.toolbar { display: flex; flex-wrap: wrap; gap: 0.4rem }
.toolbar .accent { background: #c94a05; color: #fff }
.toolbar .accent:hover { background: #a93e04 }

main { display: grid; grid-template-columns: minmax(0, 1fr) minmax(0, 1fr); gap: 1.25rem }

.panel { --row-background: var(--card); padding: 1.25rem 1.5rem 1.5rem; border: 1px solid var(--border); border-radius: 14px; background: var(--card) }
.panel h2 { font: 700 1.8rem/1.15 var(--font-heading); outline: none }

.full-width { display: grid; grid-column: 1 / -1; grid-template-columns: minmax(0, 1fr); gap: 0.75rem }
.full-width h2 { margin: 0; font: 700 1.4rem var(--font-heading) }

.stage-number {
  display: inline-grid; place-items: center; width: 1.35rem; height: 1.35rem; border-radius: 50%;
  background: var(--accent); font-size: 0.78rem; font-weight: 600;
}
[aria-selected=true] .stage-number { background: var(--foreground); color: var(--background) }
.interview [role=tabpanel] { display: flex; flex: 1; flex-direction: column; margin: 0; padding: 0 }
.interview { display: flex; flex-direction: column; gap: 1.25rem }
.step { display: flex; flex: 1; flex-direction: column; gap: 1rem; max-width: none }
.step > :is(h2, p) { margin: 0 }
.step footer { display: flex; flex-wrap: wrap; justify-content: start; gap: 0.5rem; margin-top: auto }
.fields { display: grid; grid-template-columns: repeat(auto-fit, minmax(9.5rem, 1fr)); gap: 0.75rem 1rem }
.example-note { margin: 0 0 1rem; padding: 0.5rem 0.8rem; border-radius: var(--radius); background: var(--secondary); font-size: 0.9rem }
.why { color: var(--muted-foreground) }
.text-field { display: grid; align-content: start; gap: 0.3rem }
.text-field .unframed { display: contents }
.step > .measure { max-width: 16rem }

.lightbox {
  color-scheme: dark;
  padding: 1.25rem;
  border: 1px solid #273140;
  border-radius: 14px;
  background: var(--box);
  color: var(--box-ink);
}

.drawing { display: grid; align-content: start; gap: 0.75rem }

.zero-slider {
  display: grid; grid-template-columns: auto minmax(0, 1fr) 8.75rem; align-items: center; gap: 0.75rem;
  padding-top: 0.75rem; border-top: 1px solid var(--box-line); font-size: 0.9rem; color: var(--box-ink);
}
.zero-slider label { margin: 0; color: inherit }
.zero-slider small { margin: 0; text-align: end; color: var(--box-muted); white-space: nowrap }

@media (max-width: 56rem) {
  main { grid-template-columns: minmax(0, 1fr) }
  .masthead h1 { font-size: 1.5rem }
  .panel { padding: 1rem }
  .lightbox { padding: 0.75rem }
}

@media (max-width: 30rem) {
  .stage-number { display: none }
  .toolbar { gap: 0.15rem }
  .zero-slider { grid-template-columns: minmax(0, 1fr) auto; gap: 0 0.75rem }
  .zero-slider input { grid-column: 1 / -1; grid-row: 2 }
}

/* The report has the verdict beside the drawing, then the flaws, and then the standard. */
@media print {
  :root { color-scheme: light; font-size: 13px; --font-size: 12px }
  html, body { background: none }
  .page { padding: 0; print-color-adjust: exact }
  .masthead p, .toolbar, [role=tablist], .example-note, .zero-slider, main button:not(th *) { display: none }
  main { grid-template-columns: minmax(0, 1fr) minmax(0, 1fr); gap: 0.75rem }
  .lightbox { color-scheme: light; border-color: var(--border) }
  /* The verdict's row may break, since a long list of sections would otherwise leave page 1 blank. */
  .film, #standard { break-inside: avoid }
}
