.sizes { display: grid; grid-template-columns: repeat(auto-fit, minmax(3.9rem, 1fr)); gap: 0.4rem }
.sizes span { grid-column: 1 / -1 }
.sizes button {
  display: grid; grid-template-rows: 48px auto; place-items: center; justify-content: center; gap: 0.25rem;
  height: auto; padding: 0.5rem 0; border: 1px solid var(--border); background: none; color: inherit;
}
.sizes button:hover { background: var(--muted) }
.sizes button[aria-pressed=true] { border-color: var(--ring); box-shadow: 0 0 0 1px var(--ring); background: var(--selected) }
.sizes i { aspect-ratio: 1; border: 4px solid var(--input); border-radius: 50% }
