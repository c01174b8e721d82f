.guide { max-width: 52rem; margin-inline: auto; padding: clamp(1.1rem, 4vw, 2.5rem); --gap: 0.8rem; }
h3 { margin: 1rem 0 0; }
p { margin: 0; line-height: 1.55; }
.calibrators { columns: 6.5rem; margin: 0; padding: 0; list-style: none; font-variant-numeric: tabular-nums; }
