@import "stet/look";

@palette { color: #27406e; gray: warm }

:root {
  --font-serif: "Iowan Old Style", Charter, "Palatino Linotype", Georgia, "Liberation Serif", serif;
  --font-size: 14px;
  --desk: light-dark(#f3f0e9, #171615);
  --sheet: light-dark(#fffefb, #211f1d);
}

/* Each meaning has one color, wherever it's shown. */
.yields { --ink: light-dark(#14628f, #86c6ee); --wash: light-dark(#e2f0f9, #1d3140); }
.overrides { --ink: light-dark(#875000, #f0b860); --wash: light-dark(#fdf0cf, #3a2d15); }
.mentions { --ink: light-dark(#66625b, #aaa59c); --wash: light-dark(#f0eee9, #2e2c29); }
.ordered { --ink: light-dark(#2c6a45, #8fd3a8); --wash: light-dark(#e3f3e8, #1e3427); }
.broken, .conflict { --ink: light-dark(#b3223a, #ff94a1); --wash: light-dark(#fde7e9, #432126); }

.app { display: grid; grid-template: auto minmax(0, 1fr) / minmax(0, 1fr); height: 100dvh; }
.app > main { min-height: 0; }

.top-bar {
  display: flex;
  align-items: center;
  gap: 1.25rem;
  padding: 0.6rem 1rem;
  background: var(--sheet);
  border-bottom: 1px solid var(--border);
}
.top-bar h1 { margin: 0; font: 600 1.3rem var(--font-serif); white-space: nowrap; }
.top-bar p { margin: 0; overflow: hidden; white-space: nowrap; text-overflow: ellipsis; }
.top-bar .row { --gap: 0.25rem; flex: none; flex-wrap: nowrap; }
.sign {
  display: inline-grid;
  place-items: center;
  width: 1.9rem;
  height: 1.9rem;
  margin-right: 0.6rem;
  color: var(--primary-foreground);
  background: var(--primary);
  border-radius: 6px;
}

.paper-pane { height: 100%; padding: 1.25rem; overflow: auto; background: var(--desk); container-type: inline-size; }

.inspector { display: flex; flex-direction: column; height: 100%; background: var(--background); }
.inspector-tabs { flex: none; padding: 0.3rem 1.25rem 0; }
.inspector > .alert { margin: 0.75rem 1.25rem 0; }
.panel { flex: 1; min-height: 0; margin: 0; padding: 1rem 1.25rem 3rem; overflow: auto; }

#panel-top { scroll-margin-top: 2rem; }

.group { display: grid; grid-template-columns: minmax(0, 1fr); gap: 0.6rem; margin-top: 1.5rem; }
.group h3 { margin: 0; font: 600 1.1rem var(--font-serif); }
.group > p { margin: 0; }

.trail { display: flex; flex-wrap: wrap; align-items: center; gap: 0.35rem; min-height: 1.6rem; margin-bottom: 0.6rem; color: var(--muted-foreground); }

.missed { margin: 1.25rem 0 0; color: var(--muted-foreground); }

.tag {
  display: inline-block;
  width: auto;
  padding: 0.05rem 0.45rem;
  font: 600 0.82rem/1.5 var(--font-sans);
  color: var(--primary-text);
  background: var(--secondary);
  border-radius: 4px;
}
.tag.broken { color: var(--ink); background: var(--wash); }
button.tag:hover { color: var(--primary-foreground); background: var(--primary); }

.link-card {
  display: grid;
  grid-template-columns: minmax(0, 1fr);
  gap: 0.35rem;
  padding: 0.55rem 0.8rem 0.7rem;
  background: var(--sheet);
  border: 1px solid var(--border);
  border-radius: 8px;
}
.link-card > p { margin: 0; font-size: 0.9rem; }
.link-card > p:not(.danger) { color: var(--muted-foreground); }
.card-top { display: flex; align-items: center; gap: 0.4rem; }
.card-top > button { flex: none; margin-inline-end: -0.4rem; }
.card-top strong { color: var(--ink); }
.source { margin-inline-start: auto; white-space: nowrap; font-size: 0.85rem; color: var(--muted-foreground); }

blockquote { margin: 0; padding: 0; font: 1rem/1.55 var(--font-serif); color: var(--foreground); overflow-wrap: break-word; border: none; }
blockquote::before { content: "“"; }
blockquote::after { content: "”"; }

/* The words of a reference differ by their underline too, and not by color alone. */
.words {
  padding: 0.05em 0.15em;
  color: var(--ink);
  background: var(--wash);
  border-bottom: 2px solid var(--ink);
  border-radius: 3px 3px 0 0;
  box-decoration-break: clone;
  -webkit-box-decoration-break: clone;
}
.words.overrides { border-bottom: 3px double var(--ink); }
.words.mentions { color: inherit; background: none; border-bottom: 1.5px dotted var(--ink); }
.words.ordered { border-bottom: none; box-shadow: 0 0 0 1px color-mix(in oklab, var(--ink) 45%, transparent); border-radius: 3px; }
.words.broken { color: var(--ink); background: var(--wash); border-bottom: 2px dashed var(--ink); }

.floating-panel [role="listbox"], .floating-panel[role="listbox"] { max-height: 18rem; overflow: auto; }

@media (width < 820px) {
  .top-bar { gap: 0.5rem; padding-inline: 0.6rem; }
  .inspector-tabs { padding-inline: 0.75rem; }
  .panel { padding-inline: 0.75rem; }
  .panel:has(> .paper-pane) { padding: 0; }
  .paper-pane { padding: 0.5rem; }
}

@media (width < 480px) {
  .top-bar h1 { font-size: 1.05rem; }
  .top-bar .row { --gap: 0; }
  .sign { display: none; }
}

.text-dialog { width: min(52rem, 100vw - 2rem); max-width: none; }
.text-dialog textarea { width: 100%; height: 48dvh; max-height: none; font: 1rem/1.5 var(--font-serif); field-sizing: fixed; }
.text-dialog [role="status"] { min-height: 1.5em; }
dialog footer .end { margin-inline-start: auto; }
.preview { margin: 0; padding: 0.6rem 0.8rem; font-weight: 600; color: var(--ink); background: var(--wash); border-radius: 8px; }
