.review-top { display: flex; flex-wrap: wrap; align-items: center; justify-content: space-between; gap: 0.5rem; }
.review-top h2 { margin: 0; font: 600 1.5rem var(--font-serif); }
.alert { margin-top: 1rem; }

.finding { padding-top: 1.1rem; border-top: 1px solid var(--border); }
.finding h3 { color: var(--destructive); }
.finding.doubts h3, .finding.departures h3 { color: inherit; }
hgroup p { margin: 0; color: var(--muted-foreground); }
.agree { justify-self: start; }
