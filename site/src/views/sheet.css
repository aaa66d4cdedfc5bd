.desk { display: grid; grid-template-columns: minmax(0, 1fr); gap: 12px; max-width: 800px; margin: 0 auto; padding: 14px 12px 40px; }
.controls { display: grid; grid-template-columns: minmax(0, 1fr) auto; align-items: center; gap: 12px; }
.controls > button { align-self: stretch; height: auto; padding-inline: 20px; }
.fixed { display: flex; flex-wrap: wrap; align-items: center; justify-content: space-between; gap: 8px 12px; }

.paper { padding: 28px; border-radius: 3px; background: white; box-shadow: 0 2px 14px rgb(0 0 0 / 0.16); color: #111; }
header { display: flex; flex-wrap: wrap; align-items: baseline; justify-content: space-between; gap: 0 16px; padding-bottom: 8px; }
h2 { min-width: 0; font-family: var(--font-heading); font-size: 1.7rem; overflow-wrap: anywhere; }
p { margin: 0; }
header p { font-weight: 600; }
.round { display: flex; flex-basis: 100%; justify-content: space-between; gap: 16px; min-width: 0; font-size: 1.1rem; line-height: 1.3; }
.round span { display: -webkit-box; overflow: hidden; overflow-wrap: anywhere; -webkit-box-orient: vertical; -webkit-line-clamp: 2; }
.round b { flex: none; }
footer { padding-top: 8px; color: #444; font-size: 11px; }

ol { display: grid; grid-template-columns: repeat(3, minmax(0, 1fr)); margin: 0; padding: 0 0 0 1px; list-style: none; }
li { display: grid; grid-template-columns: minmax(0, 104px) auto; gap: 0 10px; justify-content: start; margin: -1px 0 0 -1px; padding: 5px 10px 6px; border: 1px solid #777; break-inside: avoid; }
h3 { grid-column: 1 / -1; overflow: hidden; color: #444; font-size: 12px; font-weight: 400; line-height: 20px; text-overflow: ellipsis; white-space: nowrap; }
h3 b { margin-right: 3px; color: #111; font-family: var(--font-heading); font-size: 18px; }

/* The drawings give up the room that a tournament's heading takes. */
.paper:has(.round) li { grid-template-columns: minmax(0, 94px) auto; }

svg { display: block; width: 100%; height: auto; }
path { fill: none; stroke: #111; stroke-width: 12; }
.green { fill: #e3f0d8; stroke: #1b5a3a; stroke-width: 14; }
.front { stroke: #888; stroke-width: 8; }
.walk { stroke-dasharray: 30 20; }
circle { fill: #111; }

.figures { display: grid; align-content: center; line-height: 1.15; white-space: nowrap; }
.figures b { display: inline-block; min-width: 2.1ch; font-size: 26px; font-variant-numeric: tabular-nums; text-align: right; }
small { padding-top: 4px; color: #444; font-size: 11px; }
strong { color: #b42318; font-size: 12px; }

/* Print is beside the week's row alone, and a tournament's rounds go in a row below. */
@media screen and (min-width: 621px) {
  .controls { row-gap: 8px; }
  .controls > :global(.strips) { display: contents; }
  .controls > button { grid-area: 1 / 2; }
}

@media screen and (max-width: 620px) {
  .controls { grid-template-columns: minmax(0, 1fr); }
  .paper { padding: 12px; }
  ol { grid-template-columns: repeat(2, minmax(0, 1fr)); }
  li { gap: 0 4px; padding-inline: 6px; }
}

@media print {
  .controls, .alert { display: none; }
  .desk { display: block; max-width: none; padding: 0; }
  .paper { padding: 0; box-shadow: none; }
}
