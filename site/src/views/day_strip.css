.strips { display: grid; grid-template-columns: minmax(0, 1fr); gap: 8px; }
.days { display: grid; grid-template-columns: repeat(7, minmax(0, 1fr)); }
.rounds { display: flex; flex-wrap: wrap; align-items: center; }
.rounds > b { display: flex; flex: 1 1 120px; align-items: center; gap: 8px; min-width: 0; padding: 4px 10px; font-family: var(--font-heading); font-size: 1.1rem; overflow-wrap: anywhere; }
.rounds > b :global(svg) { flex: none; }
.rounds button { padding-inline: 10px; }
strong :global(svg) { width: 11px; height: 11px; margin-left: 2px; vertical-align: -1px; }

.days, .rounds {
  --warning-inset: -10px;
  gap: 2px;
  padding: 3px;
  border: 1px solid var(--border);
  border-radius: 12px;
  background: var(--card);
}

button {
  position: relative;
  display: grid;
  justify-items: center;
  gap: 0;
  padding: 5px 0;
  border-radius: 9px;
  line-height: 1.25;
  white-space: nowrap;
}

button:hover { background: var(--muted); }
button[aria-pressed="true"] { background: var(--club); color: white; }
small { color: inherit; font-size: 0.75rem; opacity: 0.8; }

@media (max-width: 520px) {
  .rounds > b { flex-basis: 100%; }
  .rounds button { flex: 1; }
}
