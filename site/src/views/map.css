.map {
  position: relative;
  height: 100%;
  display: grid;
  place-items: center;
  overflow: clip;
  container-type: size;
  background: radial-gradient(ellipse at center, #15221f, var(--ground) 85%);
  user-select: none;
}

.ground { position: absolute; inset: 0; display: grid; place-items: center; touch-action: pan-y; cursor: crosshair }

/* The largest box of the drawing's shape that fits, so that labels can be placed in percent. */
.frame {
  position: relative;
  width: min(100cqw, 100cqh * var(--shape));
  height: min(100cqh, 100cqw / var(--shape));
}
.map > :global(.zoomable-buttons) { inset: 0.6rem auto auto 0.6rem }
.replay { position: absolute; top: 0.6rem; left: 7.8rem }
.labels { pointer-events: none }
.pin { pointer-events: auto }
.pin[aria-pressed=true] { outline: 2px solid white; outline-offset: 2px }

svg { display: block; width: 100%; height: 100%; overflow: visible }
polyline { fill: none; stroke-linejoin: round }

.verge { stroke: #0a100f }
.edge { stroke: #76818f }
.curb { stroke: #b9565a; stroke-dasharray: 3 3 }
.asphalt { stroke: var(--asphalt) }
.start-line { stroke: white; stroke-width: 2.5; stroke-dasharray: 1.75 1.1 }

.start, .pin { position: absolute; white-space: nowrap }
.start { translate: -50% 0.9rem; font-size: 0.72rem; color: var(--muted-foreground) }
.start span { display: inline-block }
.pin { translate: calc(-50% + var(--out-x) * 1.15rem) calc(-50% + var(--out-y) * 1.15rem) }
