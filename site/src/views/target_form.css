.fields { display: grid; grid-template-columns: 1fr 1fr; gap: 0.7rem 0.75rem; align-content: start; }
.both { grid-column: 1 / -1; }
label { min-width: 0; font-size: 0.85rem; }
input, select { width: 100%; min-width: 0; font-variant-numeric: tabular-nums; }
.depth { display: flex; align-items: center; gap: 0.6rem; color: var(--muted-foreground); }
.group small, .naming small { display: block; margin-top: 0.25rem; color: var(--muted-foreground); }
