.order-dialog { width: min(42rem, 100vw - 2rem); max-width: none; }
.order-dialog > :global(*) { flex: none; }
.order-dialog h2, .order-dialog > p { margin: 0; }
.order-dialog > .segmented, .order-dialog > button { align-self: start; justify-self: start; }

.tier-row { display: grid; flex: 1; grid-template-columns: auto minmax(0, 3fr) auto minmax(0, 2fr); align-items: center; gap: 0.3rem 0.6rem; min-width: 0; padding-bottom: 0.3rem; }
.tier-row header { display: flex; grid-column: 1 / -1; align-items: center; gap: 0.6rem; }
.tier-row b { flex: none; }
.tier-row q { overflow: hidden; font-family: var(--font-serif); white-space: nowrap; text-overflow: ellipsis; }
.tier-row header button { flex: none; margin-inline-start: auto; }

@media (width < 34rem) {
  .tier-row { grid-template-columns: auto minmax(0, 1fr); }
}
