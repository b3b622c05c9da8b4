.reading-dialog { width: min(38rem, 100vw - 2rem); max-width: none; }
.reading-dialog h2 { margin: 0; }

.fields { display: grid; grid-template-columns: auto minmax(0, 1fr); align-items: center; gap: 0.6rem 1rem; }
.fields > span { font-weight: 500; }
.fields .segmented { justify-self: start; }
.general { grid-column: 2; }

.sentences { max-height: 12rem; overflow: auto; }
.sentences label { font: 1rem/1.45 var(--font-serif); }

@media (width < 30rem) {
  .fields { grid-template-columns: minmax(0, 1fr); gap: 0.35rem; }
  .general { grid-column: 1; }
}
