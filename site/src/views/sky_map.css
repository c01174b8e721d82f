.chart { margin-top: auto; }
.sky { fill: #19244a; stroke: #3a4876; }
polyline { fill: none; }
.milky-way { stroke: #aab6ee; stroke-width: 20; opacity: 0.2; filter: blur(6px); clip-path: ellipse(272px 136px at 280px 142px) view-box; }
.too-low { fill: #4a2230; opacity: 0.85; }
.grid { stroke: #ffffff1c; stroke-width: 0.7; }
text { text-anchor: middle; font-size: 10px; }
.warning-label { fill: var(--flagged); font-size: 11px; }
.calibrator { fill: var(--calibrator); opacity: 0.8; stroke: transparent; stroke-width: 5; }
.target { fill: var(--target); stroke: transparent; stroke-width: 12; cursor: pointer; }
.target.flagged { fill: var(--flagged); }
.target:hover { stroke: #ffffff30; }
.spotlight { pointer-events: none; }
.spotlight polyline { stroke: #fff; stroke-dasharray: 3 2.5; }
.spotlight text { fill: #fff; font-size: 13px; font-weight: 600; paint-order: stroke; stroke: var(--night); stroke-width: 3; }
.chosen, .named { fill: var(--calibrator); stroke: #fff; stroke-width: 0.8; }
.swatch.is-named { border-radius: 0; rotate: 45deg; scale: 0.8; }

@media (max-width: 480px) {
  text, .warning-label { font-size: 15px; }
  .spotlight text { font-size: 18px; }
}
