@import "stet/look";

/* The Karoo's red earth and pale stone, under its night sky. */
@palette { color: #b4501e; gray: warm }

:root {
  --font-heading: "Iowan Old Style", "Palatino Linotype", Palatino, Charter, Georgia, serif;
  --radius: 8px;
  --paper: light-dark(#f7f2ea, #171412);
  --night: #101831;
  --twilight: #222f58;
  --daylight: #41608f;
  --starlight: #c5cde4;
  --target: #f5ad42;
  --calibrator: #54c7bd;
  --flagged: #ff8577;
  --gutter: max(1rem, (100vw - 82rem) / 2 + 1.5rem);
}

html, body { background: var(--paper); }
h1, h2, h3 { letter-spacing: 0; }

.masthead {
  padding-inline: var(--gutter);
  background: linear-gradient(175deg, #0b1126 0%, #18224a 62%, #47304f 100%);
  color: var(--foreground);
  --muted-foreground: var(--starlight);
}
.toolbar { display: flex; align-items: center; gap: 0.25rem; padding-block: 0.6rem 0.3rem; }
@media (max-width: 480px) {
  .toolbar { gap: 0; }
  .toolbar button { padding-inline: 0.55rem; }
}
.wordmark { white-space: nowrap; display: flex; align-items: center; gap: 0.6rem; margin: 0 auto 0 0; }
.wordmark svg { color: var(--target); font-size: 1.25rem; }
.wordmark span { color: var(--starlight); }

main { padding: 1.25rem var(--gutter) 3rem; }

/* Each activity has one color, wherever it's drawn. */
.is-exposure { --activity: var(--target); }
.is-calibration { --activity: var(--calibrator); }
.is-turning { --activity: #8f96b3; }
.swatch {
  display: inline-block; width: 0.6em; height: 0.6em; margin-right: 0.4em;
  border-radius: 2px; background: var(--activity);
}

.panel { padding: 1rem 1.15rem; border: 1px solid var(--border); border-radius: 12px; background: var(--card); min-width: 0; --background: var(--card); }
.panel tr { --row-background: var(--card); }
.panel h2 { margin: 0; font-size: 1.25rem; font-weight: 600; }

.target-list li:has([aria-current="true"]) { border-color: var(--primary); box-shadow: inset 3px 0 var(--primary); }

/* Charts are of the sky, so they're dark in both themes. */
.chart { margin: 0; padding: 0.6rem 0.75rem; border-radius: 10px; background: var(--night); color: var(--starlight); }
.chart svg[role="img"] { display: block; width: 100%; height: auto; fill: var(--starlight); }
/* The sky map's zoom buttons go in a corner that the map leaves empty. */
.chart :has(> button) { inset: 0 0 auto auto; gap: 2px; }
.chart button { width: 1.6rem; height: 1.6rem; min-width: 0; min-height: 0; padding: 0; border: 0; background: #ffffff1c; color: #fff; }
.chart figcaption {
  display: flex; flex-wrap: wrap; justify-content: center; gap: 0.1rem 1.1rem;
  margin-top: 0.3rem; color: inherit; font-size: 0.78rem; overflow-wrap: anywhere;
}
.is-day { --activity: var(--daylight); }
.is-sun_down { --activity: var(--twilight); }
.is-full { --activity: #070b1a; }
.chart .swatch { outline: 1px solid #ffffff40; }

.masthead [role="tablist"] { border: 0; box-shadow: none; }
.masthead [role="tab"][aria-selected="true"] { color: #fff; }

@media print {
  :root { color-scheme: light; }
  html, body { background: none; }
  main { padding: 0; }
  .page:has(.sheet) .masthead { display: none; }
}
