.target-row { display: grid; grid-template-columns: 1fr auto; gap: 0.1rem 0.5rem; flex: 1; min-width: 0; width: 100%; text-align: start; }
strong { grid-column: 1 / -1; font-weight: 600; overflow-wrap: anywhere; }
small { color: var(--muted-foreground); }
.hours { display: flex; align-items: center; gap: 0.25rem; font-size: 0.85rem; font-variant-numeric: tabular-nums; white-space: nowrap; }
