.references { margin-top: 0.6rem; }
.written { font: 0.95rem/1.4 var(--font-serif); white-space: normal; }
.read-as { height: auto; font-weight: 600; color: var(--ink); text-align: start; white-space: normal; }
