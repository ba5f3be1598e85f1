.trail { min-height: 0; padding: 0; text-align: start; white-space: normal; overflow-wrap: anywhere; }
.ending::before { content: ""; display: inline-block; width: 0.6em; height: 0.6em; margin-inline-end: 0.5em; border-radius: 50%; background: var(--tone); }
