.balance { gap: 8px; padding: 12px 16px; }
header { display: flex; align-items: center; justify-content: space-between; }

.thirds { display: grid; grid-template-columns: auto repeat(3, minmax(0, 1fr)); align-items: stretch; gap: 3px; font-size: 0.85rem; }
.depth { display: flex; align-items: center; justify-content: space-between; gap: 6px; padding-right: 5px; }
.side { text-align: center; }

.zone { display: flex; flex-wrap: wrap; align-items: center; justify-content: center; gap: 3px; min-height: 26px; padding: 3px; border-radius: 6px; background: var(--turf); }
.zone.current { box-shadow: inset 0 0 0 2px var(--club); }
i { width: 10px; height: 10px; border: 1.5px solid var(--ink); border-radius: 50%; background: var(--flag); }
