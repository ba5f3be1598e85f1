.outcomes { display: grid; grid-template-columns: repeat(5, minmax(0, 1fr)); gap: 0.6rem; }

.outcome {
  display: grid;
  grid-template-columns: minmax(0, 1fr);
  grid-template-rows: 1fr auto auto;
  align-items: start;
  gap: 0.2rem;
  padding: 0.65rem 0.9rem 0.8rem;
  border: 1px solid var(--border);
  border-radius: 12px;
  background: var(--card);
  text-align: start;
  white-space: normal;
  transition: border-color 0.15s, background 0.15s;
}
.outcome:hover { border-color: var(--tone); }
.outcome[aria-pressed="true"] {
  border-color: var(--tone);
  background: color-mix(in srgb, var(--tone) 12%, var(--card));
  box-shadow: 0 0 0 1px var(--tone);
}
.name { font-size: 0.85rem; }
.name::before { content: ""; display: inline-block; width: 0.6em; height: 0.6em; margin-inline-end: 0.5em; border-radius: 50%; background: var(--tone); }
.figure b { font-size: 1.6rem; font-weight: 600; line-height: 1.15; font-variant-numeric: tabular-nums; }
.figure small { color: var(--muted-foreground); }

.versions { flex-wrap: wrap; box-sizing: border-box; max-width: 100%; height: auto; overflow-x: auto; }
.versions button { flex: none; }
.versions small { color: var(--muted-foreground); font-weight: 400; }

.dates { display: flex; flex-basis: 100%; flex-wrap: wrap; gap: 0.4rem 0.75rem; align-items: center; }
.dates label { display: flex; gap: 0.4rem; align-items: center; }
.dates input { width: auto; }
.dates input:invalid:not(:focus) { border-color: var(--nothing); }
.dates small { flex: 1 1 16rem; color: var(--muted-foreground); }

.picked { display: flex; flex-wrap: wrap; gap: 0.3rem 0.75rem; align-items: center; min-height: 2rem; font-size: 0.875rem; overflow-wrap: anywhere; }
.pick { max-width: 100%; height: auto; border-radius: 99px; white-space: normal; }
.spelling small { color: var(--muted-foreground); }

/* The cards go three and two, and then in pairs, before their names would have to wrap. */
@media (max-width: 62rem) {
  .outcomes { grid-template-columns: repeat(6, minmax(0, 1fr)); }
  .outcome { grid-column: span 2; }
  .outcome:nth-child(n + 4) { grid-column: span 3; }
}

@media (max-width: 40rem) {
  .outcomes { gap: 0.5rem; }
  .outcome { grid-column: span 3; padding: 0.4rem 0.55rem 0.6rem; }
  .outcome:last-child { grid-column: span 6; }
  .name { font-size: 0.8rem; }
  .versions { width: 100%; }
  .versions button { flex: 1 0 auto; flex-direction: column; gap: 0; height: auto; padding: 0.3rem 0.4rem; }
  .dates { display: grid; grid-template-columns: repeat(2, minmax(0, 1fr)); gap: 0.4rem 0.5rem; }
  .dates label { display: grid; grid-template-columns: minmax(0, 1fr); gap: 0.2rem; }
  .dates input { width: 100%; min-width: 0; }
  .dates button, .dates small { grid-column: span 2; }
}
