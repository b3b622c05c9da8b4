figure { margin: 0 0 1.25rem; }
svg { display: block; width: 100%; background: var(--sheet); border: 1px solid var(--border); border-radius: 10px; }
figcaption { margin-top: 0.5rem; font-size: 0.85rem; color: var(--muted-foreground); }
figcaption b { color: var(--ink); }

g { cursor: pointer; }
.stretch rect { fill: var(--accent); stroke: var(--sheet); stroke-width: 1.5; }
.stretch:hover rect { fill: var(--selected); }
.stretch text { font-size: 10px; font-weight: 600; fill: var(--foreground); text-anchor: middle; }

.arcs path { fill: none; stroke: var(--ink); stroke-width: 1.75; stroke-linejoin: round; opacity: 0.8; }
.arcs path.flag { fill: var(--wash); }
.arcs circle { fill: var(--ink); }
.arcs:hover path { stroke-width: 3; opacity: 1; }
