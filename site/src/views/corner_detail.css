.stepper { display: flex; gap: 0.2rem; margin: -0.5rem -0.5rem -0.4rem }
.stepper > :first-child { margin-inline-end: auto }
.title { display: grid; gap: 0.2rem }
.verdict { margin-inline-start: auto; color: var(--verdict); font-size: 0.95rem }
.reason { min-height: 3lh }
.quick { color: var(--choice) }

figure { display: grid; gap: 0.3rem; margin: 0 }
.dots, .dot-row, .dot-axis { position: relative }
.dots { margin-inline: 1rem }
.dot-row, .dot-axis { height: 1.1rem }
.dot-row { background: linear-gradient(var(--border) 0 0) center / 100% 1px no-repeat }
.tolerance { position: absolute; inset-block: 0 1.1rem; border-radius: 2px; background: var(--choice); opacity: 0.16 }

.dot-row span {
  position: absolute;
  top: 50%;
  width: 6px;
  height: 6px;
  translate: -50% -50%;
  border-radius: 50%;
  background: var(--ink);
  opacity: 0.7;
}

.dot-row .typical { opacity: 1; outline: 1.5px solid var(--ink); outline-offset: 2px }
.dot-axis span { position: absolute; translate: -50% 0.1rem; color: var(--muted-foreground); font-size: 0.72rem }
.footer { display: flex; flex-wrap: wrap; align-items: center; justify-content: space-between; gap: 0.5rem }
