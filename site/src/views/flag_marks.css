text { font-weight: 700; text-anchor: middle; }

.other-day circle { fill: #fffdf4; stroke: var(--rough); stroke-width: 2; }
.other-day text { fill: var(--ink); font-size: 17px; }

.other-day.pin circle { stroke: var(--tournament); stroke-width: 5; }

.paces path { fill: none; stroke: white; stroke-dasharray: 9 7; stroke-width: 3; }
.paces .ends { stroke-dasharray: none; stroke-width: 4; }
.paces text { fill: white; font-size: 26px; paint-order: stroke; stroke: var(--rough); stroke-linejoin: round; stroke-width: 7; }

.flag { filter: drop-shadow(3px 3px 2px rgb(0 0 0 / 0.35)); }
.cup { fill: var(--ink); stroke: white; stroke-width: 4; }
.pole { stroke: white; stroke-linecap: round; stroke-width: 5; }
.cloth { fill: var(--flag); }
.flag text { fill: var(--ink); font-family: var(--font-heading); font-size: 24px; }
.halo { fill: white; opacity: 0.3; }

.flag { cursor: grab; }
.unfair .cloth, .other-day.unfair circle { fill: var(--alarm); }
.flag.unfair text, .other-day.unfair text { fill: white; }

/* The map is small on a phone, so its markers are drawn larger. */
@media (max-width: 520px) {
  .other-day > * { scale: 1.45; }
  .paces text { font-size: 34px; }
}
