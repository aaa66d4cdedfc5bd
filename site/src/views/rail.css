.rail {
  display: grid;
  grid-template-columns: repeat(3, minmax(0, 1fr));
  gap: 6px;
}

.thumbnail {
  position: relative;
  display: grid;
  justify-items: center;
  gap: 1px;
  padding: 6px 4px 3px;
  border: 1px solid var(--border);
  border-radius: 10px;
  background: var(--card);
}

.thumbnail:hover { border-color: var(--primary); }
.thumbnail[aria-pressed="true"] { border-color: var(--club); background: var(--club); color: white; }

b { position: absolute; top: 3px; left: 6px; font-family: var(--font-heading); font-size: 0.85rem; }
small { color: inherit; font-size: 0.75rem; font-variant-numeric: tabular-nums; }
svg { width: 52px; height: 52px; margin-left: 8px; }
path { fill: var(--turf); stroke: var(--fringe); stroke-width: 30; }
circle { fill: var(--flag); stroke: var(--ink); stroke-width: 26; }

@media (max-width: 1140px) {
  .rail { grid-auto-columns: 78px; grid-auto-flow: column; grid-template-columns: none; overflow-x: auto; }
}
