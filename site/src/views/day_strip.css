.days {
  --warning-inset: -10px;
  display: grid;
  grid-template-columns: repeat(7, minmax(0, 1fr));
  gap: 2px;
  padding: 3px;
  border: 1px solid var(--border);
  border-radius: 12px;
  background: var(--card);
}

button {
  position: relative;
  display: grid;
  justify-items: center;
  gap: 0;
  padding: 5px 0;
  border-radius: 9px;
  line-height: 1.25;
  white-space: nowrap;
}

button:hover { background: var(--muted); }
button[aria-pressed="true"] { background: var(--club); color: white; }
small { color: inherit; font-size: 0.75rem; opacity: 0.8; }
