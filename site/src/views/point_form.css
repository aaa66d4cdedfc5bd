form { display: grid; gap: 8px; margin: 0; }
.figures { display: grid; grid-auto-columns: minmax(0, 1fr); grid-auto-flow: column; gap: 6px; }
label { min-width: 0; margin: 0; gap: 2px; font-size: 0.85rem; }
input { width: 100%; min-width: 0; }
button { align-self: end; }
