.verdict { margin: 0; padding: 6px 10px; border-radius: 8px; background: var(--good-tint); color: var(--good); font-weight: 600; }
.verdict.unfair { background: var(--bad-tint); color: var(--bad); }

.checks { display: grid; gap: 6px; margin: 0; padding: 0; list-style: none; }
.checks li { display: grid; grid-template-columns: 16px minmax(0, 1fr); gap: 0 8px; margin: 0; line-height: 1.3; }
.checks :global(svg) { align-self: center; color: var(--good); }
.checks span { grid-column: 2; color: var(--muted-foreground); font-size: 0.9rem; overflow-wrap: anywhere; }
.checks .problem, .checks .problem span, .checks .problem :global(svg) { color: var(--bad); }
