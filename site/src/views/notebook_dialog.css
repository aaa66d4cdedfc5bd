.pages { display: grid; grid-template-columns: 1fr 1fr; align-items: start; gap: 12px; }
.pages label { min-width: 0; margin: 0; }
textarea { width: 100%; height: 14rem; field-sizing: fixed; font-family: ui-monospace, monospace; }
.notebook :global(p) { margin: 0; }
