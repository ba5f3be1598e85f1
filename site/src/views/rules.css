.rules { display: grid; gap: 0.7rem; }
header { display: flex; align-items: center; justify-content: space-between; }
h2, p, label { margin: 0; }
h3 { margin: 0.6rem 0 0; padding-top: 1rem; border-top: 1px solid var(--border); font-size: 1rem; }
p { color: var(--muted-foreground); font-size: 0.875rem; }
/* It takes no room, so that the sliders stay put. */
.working { position: sticky; top: 0; height: 0; margin-top: -0.7rem; }
.reading { display: flex; gap: 1rem; justify-content: space-between; font-weight: 400; }
.reading b { white-space: nowrap; font-variant-numeric: tabular-nums; }
.rules > button { justify-self: start; }
input[type="range"] { width: 100%; }
