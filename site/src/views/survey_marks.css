text { text-anchor: middle; }

.graticule path { stroke: white; stroke-opacity: 0.14; stroke-width: 1.5; }
.graticule text { fill: #b9d3bd; font-size: 18px; }

.height circle { fill: var(--ink); stroke: white; stroke-width: 2.5; }
.height text { fill: var(--ink); font-size: 20px; font-weight: 700; paint-order: stroke; stroke: #e4f3cd; stroke-linejoin: round; stroke-width: 5; }
.corner { fill: white; stroke: var(--ink); stroke-width: 3; }
.midpoint { fill: var(--rough); stroke: white; stroke-width: 2.5; cursor: copy; }
.corner, .height { cursor: grab; }

.exit circle { fill: #f5f2e8; }
.exit path { fill: none; stroke: var(--ink); stroke-linecap: round; stroke-linejoin: round; stroke-width: 4; }
.exit text { fill: #d7e8d6; font-size: 18px; letter-spacing: 2px; }

@media (max-width: 520px) {
  .height text, .graticule text { font-size: 27px; }
}
