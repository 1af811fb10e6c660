polyline { fill: none; stroke-linejoin: round; vector-effect: non-scaling-stroke }
.tints { transition: opacity 0.25s }

.tints polyline {
  stroke: color-mix(in oklab, var(--ink) calc(var(--strength) * 100%), var(--asphalt));
  vector-effect: none;
}

.faint { opacity: 0.18 }
.path { stroke: var(--ink); stroke-width: 2; transition: opacity 0.25s }

/* This cuts dashes into the part of a path that the car didn't drive. */
.leap { stroke: var(--ground); stroke-width: 3; stroke-dasharray: 5 4 }

.incident {
  position: absolute;
  translate: -50% -150%;
  padding: 0 0.4rem;
  border-radius: 0.3rem;
  background: var(--ink);
  color: var(--ground);
  font-size: 0.75rem;
  font-weight: 700;
}

.hidden { opacity: 0 }
.cursor { stroke: white; stroke-width: 1.5 }

/* A car is a line with no length, whose round caps stay the same size at any zoom. */
.car, .car-rim { stroke-linecap: round }
.car { stroke: var(--ink); stroke-width: 12 }
.car-rim { stroke: var(--ground); stroke-width: 16 }
