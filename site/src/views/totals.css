.totals {
  display: flex; flex-wrap: wrap; justify-content: space-between; align-items: end;
  gap: 1.25rem 3rem; padding-block: 0.3rem 0.75rem;
}
h1 { margin: 0 0 0.6rem; font-size: 1.7rem; font-weight: 500; overflow-wrap: anywhere; }
dl, dd { margin: 0; }
dt { color: var(--muted-foreground); font-size: 0.8rem; font-weight: 400; white-space: nowrap; }
dd { font-variant-numeric: tabular-nums; white-space: nowrap; }

.request { display: flex; flex-wrap: wrap; align-items: end; gap: 0.5rem 1.5rem; }
.left-out { display: flex; align-items: center; gap: 0.3rem; margin: 0; color: var(--flagged); font-size: 0.85rem; }

.sum { display: flex; flex-wrap: wrap; align-items: end; gap: 0.4rem 0; }
.sum > div:not(.whole) { position: relative; padding-left: 2rem; }
.sum > div:not(.whole)::before {
  content: "+"; position: absolute; left: 0.7rem; bottom: 0; color: var(--muted-foreground);
}
.sum > .whole + div:not(.whole)::before { content: "="; }
.whole dd { font: 600 var(--sum-size, 1.9rem) / 1.15 var(--font-heading); }

.seasons { display: grid; grid-template-columns: repeat(4, minmax(6.9rem, 1fr)); gap: 0.75rem 1.25rem; }
.seasons dt { color: var(--foreground); }
.seasons small { margin-left: 0.35rem; color: var(--muted-foreground); font-size: 0.72rem; }
.seasons dd { font-weight: 600; }
.bar { display: flex; height: 6px; margin-top: 0.3rem; border-radius: 3px; overflow: hidden; background: #ffffff1f; }
.bar i { background: var(--activity); }

@media (max-width: 600px) {
  h1 { font-size: 1.35rem; }
  .seasons { grid-template-columns: 1fr 1fr; width: 100%; }
  .whole { width: 100%; }
  .sum > div:not(.whole) { padding: 0 0.5rem 0 1rem; font-size: 0.9rem; }
  .sum > div:not(.whole)::before { left: 0; }
}
