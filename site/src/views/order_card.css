.tiers { display: grid; gap: 2px; margin: 0.2rem 0 0; padding: 0; list-style: none; counter-reset: tier; }
.tiers li { display: flex; align-items: center; gap: 0.5rem; min-height: 1.8rem; margin: 0; padding: 0.15rem 0.5rem; border-radius: 5px; counter-increment: tier; }
.tiers li::before { content: counter(tier); min-width: 1ch; font-weight: 600; color: var(--muted-foreground); }
.tiers li > span { flex: 1; }
.tiers .picked { font-weight: 600; background: var(--wash); box-shadow: inset 3px 0 var(--ink); }
.tiers .picked::before { color: var(--ink); }
