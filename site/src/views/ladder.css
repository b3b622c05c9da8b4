.ladder { margin: 0; padding: 0; list-style: none; }
.ladder li { margin: 0; }
.rung { display: flex; align-items: center; gap: 0.5rem; font-weight: 600; }
.rung :global(.tag) { min-width: 2.6rem; padding-block: 0.2rem; text-align: center; color: var(--primary-foreground); background: var(--primary); }

/* A line with an arrowhead runs down beside the wording, from one rung to the next. */
.ladder .step { position: relative; margin-left: 1.25rem; padding: 0.55rem 0 0.7rem 1.2rem; border-left: 2px solid var(--input); }
.step::after {
  content: "";
  position: absolute;
  bottom: -1px;
  left: -7px;
  border: 6px solid transparent;
  border-top: 9px solid var(--input);
  border-bottom: none;
}
