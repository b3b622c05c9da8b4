.paper {
  max-width: 50rem;
  margin: 0 auto;
  padding: 2rem 1rem 3rem;
  font: 1rem/1.6 var(--font-serif);
  overflow-wrap: break-word;
  background: var(--sheet);
  border-radius: 3px;
  box-shadow: 0 1px 2px #0002, 0 6px 24px #0000000d;
}
.paper > header { padding: 0 1.5rem; text-align: center; }
.paper h2 { margin: 0 0 0.4rem; font: 600 1.2rem var(--font-serif); letter-spacing: 0.06em; }
.paper > header p { margin: 0.2rem 0; font-size: 0.92rem; color: var(--muted-foreground); }

.legend {
  display: flex;
  flex-wrap: wrap;
  justify-content: center;
  gap: 0.4rem 1rem;
  margin: 1rem 0.5rem 0;
  padding: 0.7rem 0;
  font: 0.78rem var(--font-sans);
  border-block: 1px solid var(--border);
}

.block {
  display: grid;
  grid-template-columns: minmax(2.6rem, auto) minmax(0, 1fr) 6rem;
  column-gap: 0.4rem;
  align-items: baseline;
  padding: 0.25rem 0.5rem 0.25rem calc(0.25rem + clamp(0, var(--depth) - 1, 4) * 2rem);
  border-radius: 5px;
}
.block > p { grid-column: 2; margin: 0; }
.block.top { margin-top: 0.9rem; }
.block.top b { font-size: 1.08rem; }
.block b { margin-right: 0.2em; }

.block.central { background: var(--selected); box-shadow: inset 3px 0 var(--primary); }

.block .words { cursor: pointer; }
.block .words:hover { background: color-mix(in oklab, var(--ink) 22%, var(--sheet)); }
.words.added { margin-left: 0.4em; font: 0.78rem var(--font-sans); }

.clause-number {
  justify-self: start;
  width: auto;
  padding: 0.1rem 0.4rem;
  font: 600 0.85rem var(--font-sans);
  color: var(--primary-text);
  border-radius: 4px;
  scroll-margin: 5rem 0 8rem;
}
.clause-number:hover { color: var(--primary-foreground); background: var(--primary); }

.standing {
  justify-self: end;
  width: auto;
  max-width: 100%;
  padding: 0.1rem 0.4rem;
  overflow: hidden;
  font: 600 0.7rem var(--font-sans);
  color: var(--ink);
  white-space: nowrap;
  text-overflow: ellipsis;
  background: var(--wash);
  border-radius: 1rem;
}
.standing.by-order { margin-bottom: -0.5rem; font-weight: 500; line-height: 1.05; text-align: center; background: none; border: 1px dashed var(--ink); border-radius: 6px; }
.standing small { display: block; font: italic 0.65rem/1.05 var(--font-sans); color: inherit; }
.standing:hover, .standing.by-order:hover { color: var(--sheet); background: var(--ink); }

/* A narrow page has no room for a margin, so the note goes under its clause. */
@container (width < 30rem) {
  .block { grid-template-columns: minmax(2.2rem, auto) minmax(0, 1fr); padding-left: calc(clamp(0, var(--depth) - 1, 3) * 1rem); }
  .standing { grid-column: 2; justify-self: start; margin-top: 0.2rem; }
  .standing.by-order { margin-bottom: 0; }
}
