.rules { display: grid; grid-template-columns: repeat(auto-fit, minmax(min(300px, 100%), 1fr)); gap: 14px; max-width: 800px; margin: 0 auto; padding: 14px 12px 40px; }
.rules > *, label { margin: 0; }
.traffic, footer { grid-column: 1 / -1; }
.weekdays { display: grid; grid-template-columns: repeat(auto-fit, minmax(84px, 1fr)); gap: 8px; }
input { width: 100%; min-width: 0; }
input:invalid { border-color: var(--bad); }
footer { display: flex; align-items: center; justify-content: end; gap: 14px; }
footer p { margin: 0; }
