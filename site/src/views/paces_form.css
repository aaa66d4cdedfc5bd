form { display: grid; grid-template-columns: 1fr 1fr 1.5fr auto; align-items: end; gap: 6px; margin: 0; }
label { min-width: 0; margin: 0; gap: 2px; font-size: 0.85rem; }
input, select { width: 100%; min-width: 0; }
p { grid-column: 1 / -1; }
button { align-self: end; }
