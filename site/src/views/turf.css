.rough { fill: var(--rough); }
.first-cut { fill: none; stroke: #28573b; stroke-linejoin: round; stroke-width: 120; }
.fringe { fill: none; stroke: var(--fringe); stroke-linejoin: round; stroke-width: 44; }
.surface { fill: var(--turf); }
.stripes { fill: url(#stripes); }
.stripe { fill: white; opacity: 0.07; }
.shading { clip-path: url(#surface); }
.edge { fill: none; stroke: #e4f3cd; stroke-linejoin: round; stroke-width: 2.5; }
.scale { fill: none; stroke: #b9d3bd; stroke-width: 2; }
.caption { fill: #b9d3bd; font-size: 18px; letter-spacing: 2px; }
