.map {
  height: 100%;
  display: grid;
  grid-template: auto minmax(0, 1fr) / minmax(0, 1fr);
  overflow: clip;
  background: radial-gradient(ellipse at center, #15221f, var(--ground) 85%);
  user-select: none;
}

.toolbar { z-index: 1; display: flex; align-items: center; gap: 0.5rem; padding: 0.5rem 1rem 0 }
.toolbar > :global(.zoomable-buttons) { position: static }
.replay { min-width: 6rem; white-space: nowrap }

.legend {
  display: flex;
  flex-wrap: wrap;
  justify-content: end;
  gap: 0 0.9rem;
  margin-inline-start: auto;
  padding: 0.2rem 0.5rem;
  border-radius: var(--radius);
  background: color-mix(in srgb, var(--ground) 80%, transparent);
  color: var(--muted-foreground);
  font-size: 0.8rem;
}

.legend .turn-number { width: 0.75rem; height: 0.75rem; margin-inline-end: 0.3rem; vertical-align: -0.08rem }

.viewport { position: relative; margin-bottom: 0.4rem; display: grid; place-items: center; container-type: size }

/* A designer's circuit may have any shape, and so a corner's number at any edge of its frame. */
.viewport.roomy { margin: 1.7rem }
.ground { position: absolute; inset: 0; display: grid; place-items: center; touch-action: pan-y; cursor: crosshair }

/* The largest box of the drawing's shape that fits, so that labels can be placed in percent. */
.frame {
  position: relative;
  width: min(100cqw, 100cqh * var(--shape));
  height: min(100cqh, 100cqw / var(--shape));
}
.labels { pointer-events: none }
.pin { pointer-events: auto }
.pin[aria-pressed=true] { outline: 2px solid white; outline-offset: 2px }

.frame svg { display: block; width: 100%; height: 100%; overflow: visible }
polyline { fill: none; stroke-linejoin: round }

/* This only shows on a map so small that the road would be a hairline. */
.thread { stroke: #76818f; stroke-width: 3px; vector-effect: non-scaling-stroke }
.verge { stroke: #0a100f }
.edge { stroke: #76818f }
.curb { stroke: #b9565a; stroke-dasharray: 3 3 }
.asphalt { stroke: var(--asphalt) }
.start-line { stroke: white; stroke-width: 2.5; stroke-dasharray: 1.75 1.1 }

.start, .pin { position: absolute; white-space: nowrap }
.start {
  --away: 0.75rem;
  translate: calc(-50% + var(--out-x) * var(--away)) calc(-50% + var(--out-y) * var(--away));
  font-size: 0.72rem;
  color: var(--muted-foreground);
}
.start span { display: inline-block }
.start.backward span { rotate: 180deg }
.pin { translate: calc(-50% + var(--out-x) * 1.15rem) calc(-50% + var(--out-y) * 1.15rem) }

@media (max-width: 600px) {
  .viewport { margin-inline: 0.6rem }
  .pin { scale: 0.85; translate: calc(-50% + var(--out-x) * 0.9rem) calc(-50% + var(--out-y) * 0.9rem) }
}
