.draft { fill: white; fill-opacity: 0.12; stroke: var(--flag); stroke-dasharray: 10 6; stroke-width: 4; }
.chosen { fill: none; stroke: var(--flag); stroke-width: 6; }
.movable { cursor: grab; }
