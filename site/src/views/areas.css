ul { display: grid; gap: 6px; margin: 0; padding: 0; list-style: none; }
ul:empty { display: none; }
li { display: flex; align-items: center; margin: 0; padding-right: 4px; border: 1px solid var(--border); border-left: 5px solid var(--repair); border-radius: 8px; }
li.tournament { border-left-color: var(--tournament); }
li:has([aria-pressed="true"]) { background: var(--muted); }
.plain { display: grid; flex: 1; justify-content: start; gap: 0; min-width: 0; padding: 6px 10px; overflow-wrap: anywhere; text-align: start; }
.empty { padding: 12px; }
