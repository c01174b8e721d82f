.target-row { display: flex; flex-wrap: wrap; justify-content: space-between; gap: 0.1rem 0.5rem; flex: 1; min-width: 0; width: 100%; text-align: start; }
strong { width: 100%; font-weight: 600; overflow-wrap: anywhere; }
small { color: var(--muted-foreground); }
.hours { display: flex; align-items: center; gap: 0.25rem; margin-left: auto; font-size: 0.85rem; font-variant-numeric: tabular-nums; white-space: nowrap; }
.group { width: 100%; display: flex; flex-wrap: wrap; justify-content: space-between; gap: 0 0.5rem; color: var(--primary-text); font-size: 0.85rem; }
.name { display: flex; align-items: center; gap: 0.25rem; overflow-wrap: anywhere; }
.requested { font-weight: 600; font-variant-numeric: tabular-nums; }
