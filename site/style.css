@import "stet/look";

@palette { color: #1f6f8b; gray: warm; buttons: ink }

:root {
  --font-heading: "Iowan Old Style", "Palatino Linotype", Palatino, Georgia, "Liberation Serif", serif;
  --font-mono: ui-monospace, "SF Mono", Menlo, Consolas, "DejaVu Sans Mono", monospace;
  --paper: light-dark(#f7f4ee, #151413);

  /* Successes are cool and failures are warm, so they differ for people who confuse red and green. */
  --first-try: light-dark(#6fa8a0, #5fa39a);
  --reworded: light-dark(#1f78b4, #5aaeea);
  --bounced: light-dark(#e09a12, #f0b43c);
  --nothing: light-dark(#d6492f, #f2765d);
  --unfinished: light-dark(#a39d93, #857f76);
}

html, body { background: var(--paper); }

[data-outcome="first_try"] { --tone: var(--first-try); }
[data-outcome="reworded"] { --tone: var(--reworded); }
[data-outcome="bounced"] { --tone: var(--bounced); }
[data-outcome="nothing"] { --tone: var(--nothing); }
[data-outcome="unfinished"] { --tone: var(--unfinished); }

.dashboard {
  display: grid;
  grid-template-columns: minmax(0, 1fr);
  gap: 1.25rem;
  max-width: 82rem;
  margin-inline: auto;
  padding: 1.75rem clamp(0.75rem, 3vw, 2rem) 3rem;
}

.masthead { display: flex; flex-wrap: wrap; gap: 1rem 2rem; align-items: end; justify-content: space-between; }
.masthead h1 { font-size: clamp(1.9rem, 4vw, 2.7rem); line-height: 1.1; letter-spacing: -0.015em; }
.eyebrow {
  color: var(--muted-foreground);
  font-size: 0.75rem;
  font-weight: 600;
  letter-spacing: 0.07em;
  text-transform: uppercase;
}
.eyebrow.loaded { font-size: 0.85rem; letter-spacing: 0; text-transform: none; overflow-wrap: anywhere; }
.opening { margin: 30dvh auto 0; color: var(--muted-foreground); }

h2 { font-family: var(--font-heading); font-size: 1.4rem; }

.panel {
  display: grid;
  grid-template-columns: minmax(0, 1fr);
  gap: 0.6rem;
  align-content: start;
  padding: 1.25rem clamp(0.9rem, 2vw, 1.5rem);
  border: 1px solid var(--border);
  border-radius: 14px;
  background: var(--card);
}

.panel > header { display: flex; flex-wrap: wrap; gap: 0.6rem 1.5rem; align-items: center; justify-content: space-between; margin: 0; }
.panel h2 { margin: 0; overflow-wrap: anywhere; }
.controls { display: flex; flex-wrap: wrap; gap: 0.5rem; align-items: center; max-width: 100%; }
.controls [role="combobox"] { flex: 1; width: 11rem; max-width: 24rem; }
.lede { max-width: 52rem; color: var(--muted-foreground); }
.lede b { color: var(--foreground); font-weight: 600; }

code { padding: 0; background: none; font-family: var(--font-mono); font-size: 0.92em; }

.meter { display: flex; height: 5px; overflow: hidden; border-radius: 3px; background: var(--secondary); }
.meter > span { background: var(--tone); transition: width 0.3s; }

@media (prefers-reduced-motion: reduce) {
  *, ::before { animation: none !important; transition: none !important; }
}

#flow { scroll-margin-top: 1rem; }
