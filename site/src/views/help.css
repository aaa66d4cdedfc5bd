h2 { margin: 0; }
ol { display: grid; gap: 6px; margin: 0; padding-left: 1.3rem; }
li { margin: 0; }
.sample-note { margin: 0; padding: 0 4px; color: var(--muted-foreground); }
