label { font-size: 0.85rem; }
input { width: 100%; min-width: 0; font-variant-numeric: tabular-nums; }
small { display: block; margin-top: 0.25rem; }
