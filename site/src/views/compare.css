.pickers { display: grid; grid-template-columns: minmax(0, 1fr) auto minmax(0, 1fr); align-items: center; gap: 0.6rem; }
.pickers :global(input) { width: 100%; text-overflow: ellipsis; }
.empty { margin-top: 1.5rem; }

.verdict { margin-top: 1rem; padding: 0.9rem 1.1rem; background: var(--wash); border-radius: 10px; }
.verdict.settled { --ink: var(--primary-text); --wash: var(--selected); }
.verdict h2 { margin: 0; font: 600 1.5rem var(--font-serif); color: var(--ink); }
.verdict p { margin: 0.2rem 0 0; }

.differences button { justify-self: start; }

.both { display: grid; grid-template-columns: repeat(2, minmax(0, 1fr)); gap: 1.25rem; }
.both p { margin: 0.3rem 0 0; font: 0.95rem/1.5 var(--font-serif); overflow-wrap: break-word; }
