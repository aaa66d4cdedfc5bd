.week { display: grid; grid-template-columns: minmax(0, 1fr); gap: 10px; max-width: 1160px; margin: 0 auto; padding: 14px 12px 40px; }
header { display: flex; flex-wrap: wrap; align-items: center; justify-content: space-between; gap: 8px; }
h2 { font-family: var(--font-heading); font-size: 1.6rem; }

.week :global(table) { background: var(--card); }
.week :global(:is(th, td)) { height: auto; padding-block: 3px; }
.week :global(th) { padding-block: 8px; }
.week :global(th), .week :global(th *) { overflow-wrap: anywhere; white-space: pre-line; }

.week :global(:is(th, td):first-child) { padding-left: 12px; }

.green { color: var(--muted-foreground); white-space: nowrap; }
.green b { display: inline-block; min-width: 2.6ch; color: var(--foreground); font-family: var(--font-heading); font-size: 1.1rem; }

.hole { display: flex; align-items: center; gap: 7px; margin-left: -5px; padding: 3px 5px; border-radius: 7px; font-variant-numeric: tabular-nums; white-space: nowrap; }
.hole:hover { background: var(--good-tint); }
.hole.unfair { background: var(--bad-tint); color: var(--bad); }
.hole > svg:first-child { flex: none; width: 20px; height: 20px; }
rect { fill: var(--turf); }
circle { fill: var(--ink); }
