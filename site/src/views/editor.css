.editor { display: grid; grid-template-columns: 21.5rem minmax(0, 1fr); gap: 1rem; align-content: start; min-width: 0; scroll-margin-top: 0.5rem; }
.request header { display: flex; align-items: center; justify-content: space-between; gap: 0.5rem; margin-bottom: 0.5rem; }
.across { grid-column: 1 / -1; }
h2 { overflow-wrap: anywhere; }
.verdict { display: flex; flex-direction: column; gap: 0.6rem; --sum-size: 1.4rem; }
.verdict h3 { display: flex; align-items: center; gap: 0.4rem; margin: 0; font: 600 1rem var(--font-sans); }
.verdict p { margin: 0; font-size: 0.9rem; overflow-wrap: anywhere; }

@media (max-width: 1120px) {
  .editor { grid-template-columns: minmax(0, 1fr); }
}
