.desk { display: grid; grid-template-columns: 21rem minmax(0, 52rem); justify-content: center; align-items: start; gap: 1rem; }
aside { position: sticky; top: 1rem; }
textarea { max-height: 18rem; }

.sheet { padding: clamp(1.1rem, 4vw, 3rem); overflow-wrap: anywhere; }
.sheet p { margin: 0 0 0.7rem; font: 1.02rem / 1.55 var(--font-heading); }
.sheet header { padding-bottom: 0.5rem; border-bottom: 2px solid var(--foreground); }
.sheet h2 { margin: 0 0 0.4rem; font: 600 1.75rem / 1.2 var(--font-heading); }
.sheet .kicker, .sheet h3 {
  margin: 0 0 0.5rem; color: var(--primary-text); font: 600 0.75rem var(--font-sans);
  letter-spacing: 0.08em; text-transform: uppercase; break-after: avoid;
}
.sheet .byline, footer { color: var(--muted-foreground); font: 0.85rem var(--font-sans); }
section, footer { margin-top: 1.6rem; }
.sheet :global(.hours-table tbody tr:last-child) { font-weight: 700; }
.members { margin-bottom: 1rem; font-size: 0.8rem; }
.members :global(:is(th, td)) { height: auto; padding-block: 0.15rem; }

@media (max-width: 960px) {
  .desk { grid-template-columns: minmax(0, 1fr); }
  aside { position: static; }
}

@media print {
  .desk { display: block; }
  aside { display: none; }
  .sheet { padding: 0; border: 0; }
}
