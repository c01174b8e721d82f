.workspace { display: grid; grid-template-columns: 17.5rem minmax(0, 1fr); gap: 1rem; align-items: start; }
aside { display: grid; gap: 0.75rem; }
.welcome { margin: 0; padding: 0.7rem 0.85rem; border-radius: var(--radius); background: light-dark(#f3e3cc, #33271c); font-size: 0.88rem; }
.empty { min-height: 22rem; align-content: center; justify-content: center; }
aside > small { color: var(--muted-foreground); }

@media (min-width: 761px) {
  aside { position: sticky; top: 1rem; max-height: calc(100dvh - 2rem); overflow-y: auto; margin: -4px; padding: 4px; }
}

@media (max-width: 760px) {
  .workspace { grid-template-columns: minmax(0, 1fr); }
}
