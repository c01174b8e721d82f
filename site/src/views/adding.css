.buttons, .pair { display: grid; grid-template-columns: 1fr 1fr; gap: 0.5rem; }
.pair input { width: 100%; }
h2 { margin: 0; }
textarea { min-height: 8rem; max-height: 40vh; font-family: ui-monospace, monospace; }
.mistakes { max-height: 8rem; margin: 0; padding: 0; overflow: auto; list-style: none; font-size: 0.85rem; }
