.tournaments { display: grid; grid-template-columns: minmax(0, 1fr); gap: 14px; max-width: 1160px; margin: 0 auto; padding: 14px 12px 40px; }
header { display: flex; flex-wrap: wrap; align-items: center; justify-content: space-between; gap: 8px; }
h2 { font-family: var(--font-heading); font-size: 1.6rem; }

.panel { gap: 4px; }
.panel header { justify-content: end; gap: 2px 8px; }
.panel header .buttons { align-items: center; gap: 2px; }
h3 { flex: auto; min-width: 0; font-family: var(--font-heading); font-size: 1.3rem; }

.balance { display: flex; align-items: center; gap: 10px; }
.balance small { line-height: 1.25; white-space: nowrap; }
.buttons { display: flex; flex-wrap: wrap; justify-content: end; gap: 6px; }
.pins { white-space: normal; }
.panel :global(table) { background: var(--card); }

/* Each round is a card here, and too narrow to have its parts side by side. */
@media (max-width: 660px) {
  .panel :global(td:has(.day, .balance, .pins)) { flex-basis: 100%; }
  .balance { flex-wrap: wrap; row-gap: 2px; }
}
