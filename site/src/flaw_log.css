.log { outline: none }
.log :global(:is(th, td):first-child) { text-align: start }
.log :global(th:first-child button) { flex-direction: row }
.flaw-name, .depth, .actions { display: inline-flex; align-items: center; gap: 0.4rem }
.flaw-name b {
  display: inline-grid; place-items: center; width: 1.6rem; height: 1.6rem; border-radius: 50%;
  background: var(--kind); color: #10161f; font-size: 0.85rem;
}

/* On a phone each flaw is a card, which is too narrow for some results to fit on one line. */
@media (max-width: 30rem) {
  .status { white-space: normal }
}

@media print {
  .log :global(:is(th, td):last-child) { display: none }
  .log :global(td), .status { white-space: normal; font-size: 0.9rem }
}
