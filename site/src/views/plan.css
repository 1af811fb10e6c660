.plan {
  position: relative;
  display: grid;
  place-items: center;
  padding: 2.4rem 2.2rem 3.2rem;
  container-type: size;
  overflow: clip;
  background: radial-gradient(ellipse at center, #15221f, var(--ground) 85%);
  user-select: none;
}

/* The largest box of the drawing's shape that fits, so that the points can be placed in percent. */
.sheet {
  position: relative;
  width: min(100cqw, 100cqh * var(--shape));
  height: min(100cqh, 100cqw / var(--shape));
}

.sheet > svg { position: absolute; width: 100%; height: 100%; overflow: visible }
polygon { fill: none; stroke-linejoin: round }
.sides, .center { vector-effect: non-scaling-stroke }
.sides { stroke: #76818f; stroke-dasharray: 3 4 }
.road { stroke: #4a5466 }
.center { stroke: #8793a5 }

.handle, .adder, .start-mark { position: absolute; min-height: 0; padding: 0 }

/* A number is beside its point, so that neighbors' numbers stay apart. Its dot is on the point.
   drawing/plan.stet has these sizes too. */
.handle {
  --away: 1.3rem;
  translate: calc(-50% + var(--out-x) * var(--away)) calc(-50% + var(--out-y) * var(--away));
  cursor: grab;
  touch-action: none;
}

.handle:is(:focus, .at-fault) { z-index: 1 }

.handle::after {
  content: "";
  position: absolute;
  top: 50%;
  left: 50%;
  width: 0.5rem;
  height: 0.5rem;
  translate: calc(-50% - var(--out-x) * var(--away)) calc(-50% - var(--out-y) * var(--away));
  border-radius: 50%;
  background: inherit;
}

.adder {
  display: grid;
  place-items: center;
  width: 1.4rem;
  height: 1.4rem;
  translate: -50% -50%;
  border: 1px solid #76818f;
  border-radius: 50%;
  background: var(--ground);
}

/* Its left edge is the line, and its arrow shows which way the lap is driven. */
.start-mark {
  display: grid;
  align-items: center;
  height: 1.3rem;
  margin-top: -0.65rem;
  border-left: 3px solid white;
  transform-origin: 0 50%;
  color: white;
  pointer-events: none;
}

#plan-help { position: absolute; inset: auto auto 0.4rem 1rem; color: var(--muted-foreground); font-size: 0.8rem }

@media (max-width: 999px) {
  .plan { height: max(18rem, 45dvh) }
}

/* These would hide much of a small drawing, and the table has them too. */
@media (max-width: 600px) {
  .adder { display: none }
}
