.load-log { width: min(54rem, 100vw - 1.5rem); max-width: none; padding-bottom: 0; }
.files { display: grid; grid-template-columns: repeat(auto-fit, minmax(min(19rem, 100%), 1fr)); gap: 1rem 1.5rem; }
.files section { display: grid; gap: 0.6rem; align-content: start; min-width: 0; margin: 0; padding: 0; border: none; }
.files p { margin: 0; color: var(--muted-foreground); font-size: 0.85rem; }
.chooser { display: flex; flex-wrap: wrap; gap: 0.4rem 0.75rem; align-items: center; padding: 0.75rem; border: 1px dashed var(--border); border-radius: 10px; }
.chosen { min-width: 0; overflow-wrap: anywhere; font-size: 0.875rem; }

dl { display: grid; grid-template-columns: auto minmax(0, 1fr); gap: 0.25rem 0.9rem; margin: 0; font-size: 0.85rem; }
dt { margin: 0; font-family: var(--font-mono); font-weight: 600; }
time { display: inline-block; }
dd { margin: 0; overflow-wrap: anywhere; }

/* The format is taller than a phone, and the answer to "Load" has to stay in view. */
.ending { position: sticky; bottom: 0; display: grid; gap: 0.4rem; padding-block: 0.5rem 1rem; background: var(--card); }
.ending > * { margin: 0; overflow-wrap: anywhere; }
footer { display: flex; flex-wrap: wrap; gap: 0.5rem; justify-content: end; }
footer .ghost { margin-inline-end: auto; }
@media (max-width: 28rem) {
  footer .ghost { width: 100%; }
}

#rows-used { color: var(--muted-foreground); font-size: 0.875rem; overflow-wrap: anywhere; }
#rows-used > *, #rows-used li { margin: 0; }
