.findings { display: grid; grid-template-columns: repeat(auto-fit, minmax(min(19rem, 100%), 1fr)); gap: 1.25rem; }

/* Each list has the color of the attempts that it's mostly drawn from. */
#synonyms { --tone: var(--reworded); }
#buried { --tone: var(--bounced); }
#missing { --tone: var(--nothing); }
section.panel { border-top: 3px solid var(--tone); }

hgroup p, footer p, .none { color: var(--muted-foreground); font-size: 0.875rem; }
.none { padding-block: 1rem; }
.none p { margin: 0; }

ol { margin: 0 -0.6rem; padding: 0; list-style: none; counter-reset: rank; }
li { margin: 0; counter-increment: rank; }
li + li { border-top: 1px solid var(--border); }

.finding {
  display: grid;
  grid-template-columns: minmax(1.1rem, auto) minmax(0, 1fr) auto;
  gap: 0.6rem;
  align-items: baseline;
  width: 100%;
  padding: 0.55rem 0.6rem;
  border-radius: 8px;
  text-align: start;
  white-space: normal;
}
.finding::before { content: counter(rank); color: var(--muted-foreground); font-size: 0.8rem; }
.finding:hover { background: var(--muted); }
.finding[aria-current="true"] { background: color-mix(in srgb, var(--tone) 14%, var(--card)); }

.words { display: grid; gap: 0.1rem; overflow-wrap: anywhere; }
.title, .title code { font-weight: 600; }
.detail { color: var(--muted-foreground); font-size: 0.82rem; }
.elsewhere { color: var(--warning); }
.count { display: grid; justify-items: end; line-height: 1.2; }
.count b { font-size: 1.1rem; font-variant-numeric: tabular-nums; }
.count small { color: var(--muted-foreground); font-size: 0.72rem; }

.ladder { display: flex; flex-wrap: wrap; gap: 3px; margin-top: 0.35rem; }
.ladder span {
  width: 1.5rem;
  border: 1px dashed var(--border);
  border-radius: 4px;
  color: var(--muted-foreground);
  font-size: 0.7rem;
  line-height: 1.15rem;
  text-align: center;
}
.ladder .seen { border: 1px solid var(--accent); background: var(--accent); }
.ladder .here { border: 1px solid var(--tone); background: var(--tone); color: #201503; font-weight: 700; }

.rest { justify-self: start; }
footer { display: grid; gap: 0.6rem; justify-items: start; }
