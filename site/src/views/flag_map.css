.title { fill: #f5f2e8; font-family: var(--font-heading); font-size: 46px; font-weight: 700; }
.title tspan { fill: #b9d3bd; font-size: 30px; font-style: italic; font-weight: 400; }

.backdrop { pointer-events: none; }
.handle { fill: transparent; cursor: grab; }
