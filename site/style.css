@import "stet/look";

@palette { color: #1f6b45; gray: warm }

:root {
  --font-heading: "Iowan Old Style", "Palatino Linotype", Palatino, Georgia, "Liberation Serif", serif;
  --font-size: 14px;
  --paper: light-dark(#f5f2e8, #141715);
  --club: #1b5a3a;
  --good: light-dark(#1b6b3c, #8fdca6);
  --good-tint: light-dark(#e3f2e0, #1a3324);
  --bad: light-dark(#b42318, #ffa79c);
  --bad-tint: light-dark(#fdeae6, #42201c);

  /* The maps keep their colors in the dark. */
  --rough: #1c422d;
  --fringe: #478a4d;
  --turf: #86c06a;
  --flag: #ffd43b;
  --alarm: #d92d20;
  --tournament: #5b3fb5;
  --repair: #14628c;
  --ink: #14261b;
}

html, body { background: var(--paper); }
.page > .alert { margin: 12px 20px 0; }

.top {
  display: flex;
  flex-wrap: wrap;
  align-items: center;
  gap: 6px 12px;
  padding: 8px 20px;
  background: #153524;
  color: #f5f2e8;
}

.club { display: flex; flex: 1 1 0; align-items: center; gap: 10px; min-width: 0; }
.club > svg { flex: none; width: 26px; height: 26px; color: var(--flag); }
.club hgroup { display: block; min-width: 0; }
.club h1 { overflow: hidden; font-size: 1.2rem; line-height: 1.2; text-overflow: ellipsis; white-space: nowrap; }
.club p { margin: 0; color: #b9d3bd; font-size: 0.75rem; }
.top [role="tablist"] { gap: 2px; border: 0; box-shadow: none; }
.top [role="tab"] { height: auto; padding: 7px 14px; border: 0; border-radius: 999px; box-shadow: none; color: #cfe0d0; }
.top [role="tab"]:hover { color: white; }
.top [role="tab"][aria-selected="true"] { background: #f5f2e8; color: var(--ink); }
main [role="tabpanel"] { margin: 0; padding: 0; }

.tools { display: flex; flex: 1 1 0; justify-content: end; gap: 2px; }
.tools > button { color: inherit; }
.tools > button:is(:hover, [aria-expanded="true"]) { background: rgb(255 255 255 / 0.14); }

/* The greens, the map and the panel. The map is square, so the window's height limits its width. */
.workbench {
  display: grid;
  grid-template-columns: 256px minmax(0, max(440px, 100dvh - 200px)) 330px;
  align-items: start;
  justify-content: center;
  gap: 18px;
  padding: 14px 20px;
}

.course, .stage, .sidebar { display: grid; grid-template-columns: minmax(0, 1fr); gap: 10px; }
.map { display: block; width: 100%; height: auto; border-radius: 14px; touch-action: manipulation; user-select: none; }


.panel {
  display: grid;
  grid-template-columns: minmax(0, 1fr);
  gap: 12px;
  padding: 16px;
  border: 1px solid var(--border);
  border-radius: 14px;
  background: var(--card);
}

dialog h2 { font-family: var(--font-heading); font-size: 1.4rem; }
.panel h2 { font-family: var(--font-heading); font-size: 1.6rem; }
.panel :is(h2, h3, p) { margin: 0; overflow-wrap: anywhere; }
.eyebrow { color: var(--muted-foreground); font-size: 0.75rem; font-weight: 600; letter-spacing: 0.06em; text-transform: uppercase; }

@media (max-width: 1140px) {
  .workbench { grid-template-columns: minmax(0, 640px) 330px; gap: 12px; padding: 12px; }
  .course { grid-column: 1 / -1; }
}

@media (max-width: 960px) {
  .top { padding-inline: 12px; }
  .club h1 { font-size: 1.05rem; }
  .top [role="tablist"] { flex-wrap: wrap; order: 1; justify-content: space-between; width: 100%; }
  .top [role="tab"] { padding-inline: 10px; }
  .tools { flex: none; }
}

@media (max-width: 800px) {
  .workbench { grid-template-columns: minmax(0, 640px); }
}

@media (max-width: 500px) {
  .top { padding-inline: 8px; }
  .top [role="tablist"] { gap: 0; }
  .top [role="tab"] { padding-inline: 4px; border-radius: 8px; font-size: 13px; }
}

@page { margin: 12mm; }

@media print {
  html, body { background: white; }
  .top { display: none; }
}
