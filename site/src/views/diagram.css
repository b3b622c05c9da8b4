.diagram {
  padding: 0.9rem 0.6rem;
  background: radial-gradient(var(--border) 1px, transparent 1px) 0 0 / 16px 16px, var(--sheet);
  border: 1px solid var(--border);
  border-radius: 10px;
}

/* The lower tier is the upper one upside down. */
.tier { display: flex; flex-direction: column; }
.tier.below, .below .spoke { flex-direction: column-reverse; }
.below svg { transform: scaleY(-1); }

.tier-title, .nobody { margin: 0; text-align: center; color: var(--muted-foreground); }
.tier-title { padding-bottom: 0.5rem; font-size: 0.72rem; font-weight: 600; letter-spacing: 0.08em; text-transform: uppercase; }
.below .tier-title { padding: 0.5rem 0 0; }
.nobody { padding: 1rem 0; font-style: italic; }

.nodes { display: grid; grid-auto-flow: column; grid-auto-columns: minmax(0, 1fr); }
.spoke { display: flex; flex-direction: column; align-items: center; padding: 0 0.2rem; }
.spoke::after { content: ""; flex: 1; min-height: 2px; border-left: 2px solid var(--ink); }
.spoke small { padding: 0.2rem 0; font: italic 0.82rem/1.2 var(--font-serif); color: var(--ink); text-align: center; overflow-wrap: anywhere; }

.node {
  display: grid;
  align-content: center;
  justify-items: center;
  gap: 0;
  width: 100%;
  max-width: 9.5rem;
  min-height: 3.4rem;
  padding: 0.35rem 0.4rem;
  line-height: 1.25;
  text-align: center;
  background: var(--wash);
  border: 1.5px solid var(--ink);
  border-radius: 8px;
}
.node b { color: var(--ink); }
.node span { max-width: 100%; overflow: hidden; font-size: 0.82rem; white-space: nowrap; text-overflow: ellipsis; }
.node em { font-size: 0.72rem; font-style: normal; font-weight: 600; color: var(--ink); }
button.node { transition: transform 120ms, box-shadow 120ms; }
button.node:hover { transform: translateY(-1px); box-shadow: 0 3px 10px #0002; }
.broken .node { border-style: dashed; }
.node.center {
  --ink: var(--primary-foreground);
  width: 12rem;
  max-width: 42vw;
  min-height: 4.2rem;
  color: var(--primary-foreground);
  background: var(--primary);
  border: none;
  box-shadow: 0 4px 14px #0003;
}
.node.center b { font-size: 1.15rem; }

.wires svg { display: block; width: 100%; height: 2.6rem; overflow: visible; }
.wires path { fill: none; stroke: var(--ink); stroke-width: 2; }
.wires path.broken { stroke-dasharray: 4 4; }

.middle { display: grid; grid-template-columns: minmax(0, 1fr) auto minmax(0, 1fr); align-items: center; }
.aside { display: flex; align-items: center; justify-content: end; }
.aside.after { flex-direction: row-reverse; justify-content: start; }
.aside.filled::after { content: ""; flex: 0 1 2.2rem; margin-inline: 0.3rem 0; border-top: 2px dotted var(--ink); }
.aside.after::after { margin-inline: 0 0.3rem; }
.aside > div { display: flex; flex-wrap: wrap; justify-content: center; gap: 0.2rem; max-width: 7rem; max-height: 5.5rem; overflow: auto; }
.aside small { flex-basis: 100%; font-size: 0.72rem; color: var(--ink); text-align: center; }
