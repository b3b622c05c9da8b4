.contents { display: flex; flex-direction: column; height: 100%; padding: 0.9rem 0.4rem 0; background: var(--background); }
h2 { margin: 0 0.6rem 0.5rem; font-size: 0.72rem; letter-spacing: 0.08em; color: var(--muted-foreground); text-transform: uppercase; }
.clause-tree { flex: 1; min-height: 0; }
.entry { overflow: hidden; white-space: nowrap; text-overflow: ellipsis; }
.dot { flex: none; width: 0.45rem; height: 0.45rem; margin-inline: auto 0.3rem; background: var(--destructive); border-radius: 50%; }
