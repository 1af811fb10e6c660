/* The captions and the ticks hang in the padding, so that the plots fill their own box exactly. */
.traces { height: 100%; display: grid; grid-template: 1.5rem minmax(0, 1fr) / minmax(0, 1fr); gap: 0.3rem; padding: 0.4rem 3.6rem 0.2rem 6.6rem; user-select: none }

/* A tick is 0.72rem tall, and can be at a chart's very edge. So the charts are farther apart than
   that, and the first two have room for their four and five steps. */
.plots {
  position: relative;
  touch-action: pan-y;
  cursor: crosshair;
  display: grid;
  grid-template: minmax(2.9rem, 3fr) minmax(3.65rem, 3.4fr) minmax(0, 1.6fr) minmax(0, 1.6fr) / minmax(0, 1fr);
  gap: 0.75rem;
  padding-bottom: 1.5rem;
}

.sections, .chart { position: relative }
.axis { position: absolute; inset: auto 0 0; height: 1.2rem }

.sections > * {
  position: absolute;
  height: 100%;
  min-height: 0;
  padding: 0;
  overflow: hidden;
  border-inline-end: 2px solid var(--background);
  background: var(--muted);
  color: var(--muted-foreground);
  font-size: 0.75rem;
  text-align: center;
}

.sections > :hover:enabled, .sections > [aria-pressed=true] { background: #3a4150; color: white }
.sections > .whole { left: -5.6rem; width: 5.2rem; border-radius: 0.3rem }

.cursor { position: absolute; inset-block: 0; border-left: 1px solid white; pointer-events: none }

.cursor-distance {
  position: absolute;
  bottom: 0.05rem;
  translate: -50% 0;
  padding: 0 0.35rem;
  border-radius: 0.25rem;
  background: white;
  color: black;
  font-size: 0.72rem;
  white-space: nowrap;
}

.readout { display: flex; flex-wrap: wrap; gap: 0 0.4rem; font-size: 0.8rem; font-weight: 700 }
.readout output { color: var(--ink, inherit); min-width: 1.4rem }

svg { display: block; width: 100%; height: 100%; background: rgb(255 255 255 / 0.015) }
line, polyline { vector-effect: non-scaling-stroke }
.bend { fill: rgb(255 255 255 / 0.04) }
.rule { stroke: rgb(255 255 255 / 0.08) }
.spread { fill: rgb(190 200 220 / 0.17) }
.lead { fill: var(--ink); opacity: 0.2 }
.trace { fill: none; stroke: var(--ink); stroke-width: 1.5; stroke-linejoin: round }
.running-gap { stroke: var(--foreground) }

.caption { position: absolute; top: 0; left: -5.6rem; width: 5.3rem; display: grid; line-height: 1.25 }
.caption strong { font-size: 0.85rem }
.caption small, .tick, .axis { color: var(--muted-foreground); font-size: 0.72rem }
.tick { position: absolute; left: calc(100% + 0.35rem); translate: 0 50% }
.axis span { position: absolute; translate: -50% 0; white-space: nowrap }

@media (max-width: 600px) {
  .traces { padding-inline: 0.6rem 3rem }
  .sections > .whole { display: none }
  .plots { gap: 1rem; padding-top: 1rem }
  .caption { top: -1.1rem; left: 0; width: auto; display: flex; gap: 0.6rem; align-items: baseline }
  .axis span:nth-child(odd) { display: none }
}
