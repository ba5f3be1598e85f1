.scroller { overflow-x: auto; padding-block-end: 4px; }
.titles, .diagram { position: relative; min-width: 56rem; }

.titles {
  height: 2rem;
  color: var(--muted-foreground);
  font-size: 0.72rem;
  font-weight: 600;
  letter-spacing: 0.06em;
  text-transform: uppercase;
}
.titles span { position: absolute; }

svg { position: absolute; inset: 0; width: 100%; height: 100%; }
.ribbon { fill: var(--tone); opacity: 0.42; }

.stop { position: absolute; display: flex; align-items: center; gap: 5px; max-width: 20%; }
.bar { flex: none; width: 8px; min-height: 2px; border-radius: 2px; background: var(--tone, var(--foreground)); }
.label {
  display: flex;
  gap: 0.5em;
  align-items: baseline;
  min-width: 0;
  padding: 0 6px;
  border-radius: 5px;
  background: color-mix(in srgb, var(--card) 82%, transparent);
  font-size: 0.84rem;
  line-height: 20px;
  white-space: nowrap;
}
.name { overflow: hidden; text-overflow: ellipsis; }
.phrase .name { font-family: var(--font-mono); font-size: 0.8rem; }
.label small { color: var(--muted-foreground); font-variant-numeric: tabular-nums; }
