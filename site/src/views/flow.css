.drawing { display: flex; flex-direction: column; gap: 0.6rem; }
.scroller { overflow-x: auto; padding-block-end: 4px; }
.titles, .diagram { position: relative; min-width: 56rem; }

.titles {
  height: 2rem;
  color: var(--muted-foreground);
  font-size: 0.72rem;
  font-weight: 600;
  letter-spacing: 0.06em;
  text-transform: uppercase;
}
.titles span { position: absolute; }

svg { position: absolute; inset: 0; width: 100%; height: 100%; }
.ribbon { fill: var(--tone); opacity: 0.45; transition: d 0.35s, opacity 0.2s; animation: appear 0.5s; }
@media (prefers-color-scheme: dark) {
  .ribbon { opacity: 0.6; }
}
svg:has(.lit) .ribbon { opacity: 0.1; }
svg:has(.lit) .ribbon.lit { opacity: 0.8; }

@keyframes appear { from { opacity: 0; } }

.stop { position: absolute; display: flex; align-items: center; gap: 5px; width: auto; min-height: 0; max-width: 20%; padding: 0; background: none; transition: top 0.35s, height 0.35s; }
.bar { flex: none; width: 8px; min-height: 2px; border-radius: 2px; background: var(--tone, var(--foreground)); }
.label {
  display: flex;
  gap: 0.5em;
  align-items: baseline;
  min-width: 0;
  padding: 0 6px;
  border-radius: 5px;
  background: color-mix(in srgb, var(--card) 82%, transparent);
  font-size: 0.84rem;
  line-height: 20px;
  white-space: nowrap;
}
.name { overflow: hidden; text-overflow: ellipsis; }
.phrase .name { font-family: var(--font-mono); font-size: 0.8rem; }
.label small { color: var(--muted-foreground); font-variant-numeric: tabular-nums; }
.stop:hover .label { background: var(--secondary); }
.stop[aria-disabled="true"] { opacity: 1; cursor: default; }
.stop[aria-pressed="true"] .label { background: var(--foreground); color: var(--card); }
.stop[aria-pressed="true"] small { color: inherit; }

.crowded .ribbon, .crowded .stop { transition: none; animation: none; }
.crowded .phrase { width: 20%; justify-content: start; content-visibility: auto; }

.every { justify-self: start; color: var(--muted-foreground); font-size: 0.85rem; font-weight: 400; }

/* Naming thousands of phrases makes the flow many screens long, and the way back has to stay in view. */
.every:has(:checked) { position: sticky; bottom: 0.5rem; width: fit-content; padding: 0.3rem 0.6rem; border-radius: 8px; background: var(--secondary); }

.verdict { margin: 0 0 0.4rem; padding: 0.5rem 0.8rem; max-width: none; border-radius: 8px; background: var(--selected); overflow-wrap: anywhere; }

.sideways { display: none; margin: 0; color: var(--muted-foreground); font-size: 0.85rem; }
@media (max-width: 61rem) {
  .sideways { display: block; }
}
