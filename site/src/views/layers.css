/* Each shade is shared by the map and its key. */
.steep { --shade: #bfc56c; }
.slope-0 { --shade: #c9d374; }
.slope-1 { --shade: #eeb257; }
.slope-2 { --shade: #d9714a; }
.wear-0 { --shade: #a8c56e; }
.wear-1 { --shade: #cbc777; }
.wear-2 { --shade: #cfa863; }
.wear-3 { --shade: #a3703f; }
.unsurveyed { --shade: #9aa79b; }

path { fill: var(--shade, none); stroke-linecap: round; stroke-linejoin: round; }
.contours { stroke: #24552f; stroke-width: 1.5; opacity: 0.4; }
.arrows { stroke: var(--rough); stroke-width: 2.5; opacity: 0.75; }
.fair-dots { stroke: white; stroke-width: 8; }

.resting { fill: #6b4a1f; fill-opacity: 0.1; stroke: #6b4a1f; stroke-dasharray: 3 6; stroke-opacity: 0.55; stroke-width: 2; }
.plug { fill: #7a5527; }

.held circle { fill: var(--tournament); fill-opacity: 0.22; stroke: var(--tournament); stroke-dasharray: 10 6; stroke-width: 3; }
.held .spot { fill-opacity: 1; stroke: none; }
.held text { fill: white; font-size: 18px; font-weight: 700; paint-order: stroke; stroke: var(--tournament); stroke-linejoin: round; stroke-width: 5; text-anchor: middle; }

.layers { display: flex; flex-wrap: wrap; align-items: center; justify-content: space-between; gap: 6px 12px; }
.key { display: flex; flex-wrap: wrap; gap: 2px 10px; margin: 0; color: var(--muted-foreground); font-size: 0.8rem; }
.key span { display: flex; align-items: center; gap: 4px; }
.key i { width: 13px; height: 13px; border-radius: 4px; background: var(--shade); }
.key .dot { background: radial-gradient(white 30%, var(--turf) 36%); }
.key .ring { border: 1px dashed #6b4a1f; border-radius: 50%; background: radial-gradient(#7a5527 25%, var(--turf) 32%); }
.key .held-ring { border: 1px dashed var(--tournament); border-radius: 50%; background: radial-gradient(var(--tournament) 25%, #c3adff 32%); }
