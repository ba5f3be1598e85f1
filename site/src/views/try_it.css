.try-it { width: min(60rem, 100vw - 1.5rem); max-width: none; }
.sides { display: grid; grid-template-columns: 1fr 1fr; gap: 1.5rem; }
.sides > section { min-width: 0; height: min(27rem, 62dvh); margin: 0; overflow-y: auto; }

.site { display: flex; flex-direction: column; gap: 0.7rem; padding: 1rem; border: 1px solid var(--border); border-radius: 12px; background: var(--paper); }
.site > * { flex: none; margin: 0; }
.site header { display: flex; align-items: center; justify-content: space-between; }
.site select { width: auto; }
.site input { width: 100%; }
.name { display: flex; gap: 0.4rem; align-items: center; color: var(--primary-text); font-weight: 700; }

.results { padding: 0; list-style: none; }
.results li { margin: 0; }
.results button { display: grid; grid-template-columns: 1fr; width: 100%; padding: 0.4rem 0.6rem; border-radius: 8px; text-align: start; white-space: normal; }
.results button:hover { background: var(--card); }
.results b { color: var(--primary-text); font-weight: 600; }
.results small, .hint { color: var(--muted-foreground); }
.hint { font-size: 0.875rem; overflow-wrap: anywhere; }

article { display: grid; gap: 0.6rem; justify-items: start; }
article > * { margin: 0; }
article h3 { font-family: var(--font-heading); font-size: 1.4rem; }

/* A reversed column stays scrolled to its end as it grows, so the latest search is in view. */
.reading { display: flex; flex-direction: column-reverse; padding: 1rem 0 0; border: none; }
.reading > div { margin-bottom: auto; }
.reading .hint, .reading h3 { margin: 0.8rem 0 0.4rem; }
.reading h3 { font-size: 0.9rem; }
.tally, .stray { margin: 0.6rem 0 0; padding: 0.5rem 0.7rem; border-radius: 8px; background: var(--secondary); font-size: 0.875rem; }
.tally.reached { background: color-mix(in srgb, var(--reworded) 18%, var(--card)); }

@media (max-width: 44rem) {
  .sides { grid-template-columns: 1fr; gap: 0; }
  .sides > .site { height: 18rem; }
  .sides > .reading { height: auto; }
}
