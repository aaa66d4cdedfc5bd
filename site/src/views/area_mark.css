.tournament { --tint: var(--tournament); --wash: #c3adff; }
.repair { --tint: var(--repair); --wash: #8fd3f7; }

circle { fill: var(--wash); fill-opacity: 0.72; stroke: var(--tint); stroke-width: 3; }
.chosen circle { stroke: white; stroke-width: 5; }
text { fill: white; font-size: 19px; font-weight: 700; paint-order: stroke; stroke: var(--tint); stroke-linejoin: round; stroke-width: 6; text-anchor: middle; }

@media (max-width: 520px) {
  text { font-size: 26px; }
}
