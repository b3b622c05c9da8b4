.references { margin-top: 0.6rem; }
.written { padding-block: 0.2rem; font: 0.95rem/1.4 var(--font-serif); white-space: normal; }
.read-as { height: auto; font-weight: 600; color: var(--ink); text-align: start; text-decoration: none; white-space: normal; }
.read-as:hover { text-decoration: underline; }
