polyline { fill: none; stroke-linejoin: round; stroke-linecap: round }
.verdict-tint { stroke: var(--verdict); opacity: 0.85 }
.verdict-tint.is-one_line { opacity: 0.3 }
.driving-line polyline { stroke: var(--ink); stroke-opacity: 0.2; vector-effect: non-scaling-stroke }
.driving-line .typical { stroke-width: 2.5; stroke-opacity: 1 }
