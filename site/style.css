@import "stet/look";

@palette { color: #8f9bff; gray: cool }

:root {
  --font-size: 14px;
  --spacing: 3.5px;
  --ground: #0d1413;
  --asphalt: #262c36;
  --lap-a: #45c8f5;
  --lap-b: #ff9d45;
  --choice: #6fe3a1;
  --one-line: #c9d1e0;
  --flat-out: #f27d9d;
}

.app {
  height: 100dvh;
  display: grid;
  grid-template: auto minmax(0, 1fr) / minmax(0, 1fr);
  font-variant-numeric: tabular-nums;
}
.app :is(h1, h2, h3, p) { margin: 0 }

.app > main { display: grid; grid-template: minmax(0, 1fr) / minmax(0, 1fr) 31rem }
.stage { display: grid; grid-template: auto minmax(0, 1fr) / minmax(0, 1fr) }

.top-bar {
  display: flex;
  align-items: center;
  gap: 0.5rem 0.9rem;
  padding: 0.55rem 1rem;
  border-bottom: 1px solid var(--border);
}

.top-bar h1 { display: flex; align-items: center; gap: 0.5rem; font-size: 1.1rem; white-space: nowrap }
.top-bar h1 svg { color: var(--choice) }
.top-bar select { width: auto; max-width: 13rem; text-overflow: ellipsis }
.circuit-buttons { display: flex; margin-inline: -0.5rem }
.top-bar .facts { flex: 1; font-size: 0.85rem }
.unreadable { padding: 0.55rem 1rem; border-radius: 0 }
.unusable { display: flex; align-items: center; justify-content: space-between; gap: 1rem; overflow-wrap: anywhere }
.unusable p { max-width: none }
.unusable button { flex: none }

/* A corner's number has its verdict's color, and a shape that says the same without color. */
.is-choice { --verdict: var(--choice) }
.is-one_line { --verdict: var(--one-line) }
.is-flat_out { --verdict: var(--flat-out) }

.turn-number {
  display: inline-grid;
  place-items: center;
  flex: none;
  width: 1.45rem;
  height: 1.45rem;
  min-height: 0;
  padding: 0;
  border: 1.5px solid var(--verdict);
  border-radius: 50%;
  background: var(--ground);
  color: var(--verdict);
  font-size: 0.75rem;
  font-weight: 700;
  line-height: 1;
}

.turn-number.is-choice { background: var(--verdict); color: var(--ground) }
.turn-number.is-flat_out { border-style: dashed }

.lap-a { --ink: var(--lap-a) }
.lap-b { --ink: var(--lap-b) }

.lap-letter {
  display: inline-grid;
  place-items: center;
  flex: none;
  width: 1.5rem;
  height: 1.5rem;
  border-radius: 0.35rem;
  background: var(--ink);
  color: var(--ground);
  font-weight: 700;
}

.panel { display: grid; grid-template: auto minmax(0, 1fr) / minmax(0, 1fr); border-inline-start: 1px solid var(--border) }
.panel-body { display: grid; margin: 0; gap: 0.85rem; grid-template-columns: minmax(0, 1fr); grid-auto-rows: max-content; padding: 1rem; overflow-y: auto }
.panel h2 { display: flex; align-items: center; gap: 0.55rem; font-size: 1.1rem }
.panel :is(td, th) { padding: 0.3rem 0.5rem; white-space: nowrap }
.panel .note { color: var(--muted-foreground); font-size: 0.85rem }
.panel > [role=tablist] { padding: 0.55rem 1rem 0 }

.slider { gap: 0.1rem; font-weight: 400 }
.banking, .radius { padding: 0.6rem 0.8rem; border: 1px solid var(--border); border-radius: var(--radius); background: var(--card) }
.slider input { width: 100% }

/* A driving line's color goes with its name. A second line of that name gets a neighboring hue. */
[class*="kind-"] { --ink: oklch(from var(--kind) l c calc(h + 45 * var(--namesakes))) }
.kind-classic { --kind: #f2f4f8 }
.kind-late { --kind: #b18cff }
.kind-early { --kind: #f5d547 }
.kind-tight { --kind: #ff6f6f }
.kind-wide { --kind: #3fd9c4 }

.line-chip { display: inline-flex; align-items: baseline; gap: 0.35rem; white-space: nowrap }
.line-chip::before { content: ""; align-self: center; width: 0.8rem; height: 3px; border-radius: 2px; background: var(--ink) }

.editor[open] {
  display: grid;
  grid-template: auto minmax(0, 1fr) auto / minmax(0, 1fr);
  gap: 0;
  width: min(84rem, 100vw - 2rem);
  height: min(60rem, 100dvh - 2rem);
  max-width: none;
  max-height: none;
  padding: 0;
  overflow: clip;
}

.editor input { width: 100%; min-width: 0 }
.editor :is(td, th) { padding: 0.15rem 0.2rem; vertical-align: middle; white-space: nowrap }
.editor td:nth-child(2), .editor td:nth-child(3) { width: 20% }
.editor td input { padding-inline: 0.35rem }

/* A point that's at fault is square as well as red. */
.point-number {
  display: inline-grid;
  place-items: center;
  width: 1.6rem;
  height: 1.6rem;
  border-radius: 50%;
  background: var(--one-line);
  color: var(--ground);
  font-size: 0.8rem;
  font-weight: 700;
}

.point-number.at-fault { border-radius: 0.2rem; background: #ff6f6f }

dialog.confirm { overflow-wrap: anywhere }
.help { width: 52rem; max-width: calc(100vw - 2rem) }
.help .columns { margin-block: 1rem }

/* On a narrow screen the panel goes below the traces, and the whole page scrolls. */
@media (max-width: 999px) {
  .app { height: auto }
  .app > main { grid-template: max(42rem, 82dvh) auto / minmax(0, 1fr) }
  .panel { border: 0; border-top: 1px solid var(--border) }
  .top-bar { flex-wrap: wrap }
}

@media (max-width: 600px) {
  .editor[open] { width: 100vw; height: 100dvh; margin: 0; border: 0; border-radius: 0 }
  .editor :is(td, th) { padding-inline: 0.1rem }
  .editor th { font-size: 0.75rem }
  .editor td input { padding-inline: 0.2rem }
  .top-bar { column-gap: 0.5rem }
  .top-bar h1 { flex: 1 0 40% }
  .top-bar .facts { font-size: 0.78rem; flex-basis: 40% }
  .panel :is(td, th) { padding-inline: 0.25rem }
}
