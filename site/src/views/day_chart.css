header { display: flex; align-items: center; gap: 0.4rem; margin-bottom: 0.6rem; }
hgroup { display: flex; flex-wrap: wrap; align-items: baseline; gap: 0 0.9rem; margin-right: auto; }
.when { margin: 0; color: var(--muted-foreground); }

text { font-size: 12px; }
.degrees { text-anchor: end; }
.hour { text-anchor: middle; }
line { stroke: #ffffff1f; }
line.limit { stroke: var(--flagged); stroke-dasharray: 5 4; }
text.limit { fill: var(--flagged); }
.too-low { fill: #5c1f2b; opacity: 0.55; }
.session { fill: #f5ad421f; stroke: #f5ad4280; }
.path { fill: none; stroke: var(--activity); stroke-width: 1.6; }
.observed { stroke-width: 5; }

.steps { display: flex; height: 1.4rem; margin-top: 0.75rem; border-radius: 5px; overflow: hidden; }
.steps i { flex-basis: 0; background: var(--activity); }
.ends { display: flex; justify-content: space-between; gap: 1rem; margin: 0.3rem 0 0; font-size: 0.85rem; font-variant-numeric: tabular-nums; }
.parts { color: var(--muted-foreground); text-align: center; }
details { margin-top: 0.5rem; font-size: 0.85rem; }
.step-list { columns: 11rem; margin: 0; padding: 0; list-style: none; font-variant-numeric: tabular-nums; overflow-wrap: anywhere; }
.step-list li { break-inside: avoid; }
