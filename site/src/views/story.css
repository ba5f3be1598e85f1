.story { margin: 0; padding: 0; list-style: none; }

/* A line runs down the side, with a dot at each search and a larger one at the end. */
li { position: relative; margin: 0 0 0 6px; padding: 0 0 0.8rem 1.1rem; border-inline-start: 2px solid var(--border); }
p { margin: 0 0 0.15rem; overflow-wrap: anywhere; }

.search, .ending { position: relative; }
.search::before, .ending::before {
  content: "";
  position: absolute;
  top: 0.4em;
  left: calc(-1.1rem - 6px);
  box-sizing: border-box;
  width: 10px;
  height: 10px;
  border: 2px solid var(--foreground);
  border-radius: 50%;
  background: var(--card);
}
.search code { font-size: 0.95rem; font-weight: 600; }
.search small, .note { color: var(--muted-foreground); font-size: 0.82rem; }
.joined { margin-bottom: 0.6rem; font-style: italic; }
.click { font-size: 0.875rem; }

.ending { padding-bottom: 0; border-color: transparent; font-weight: 600; }
.ending::before { top: 0.25em; left: -8px; width: 14px; height: 14px; border: none; background: var(--tone); }
