header, footer { display: flex; align-items: center; gap: 0.6rem; margin: 0; padding: 0.6rem 1rem }
header { justify-content: space-between; border-bottom: 1px solid var(--border) }
footer { flex-wrap: nowrap; border-top: 1px solid var(--border) }
h2 { font-size: 1.1rem }
h3 { font-size: 0.95rem }

.length, .note { color: var(--muted-foreground) }
.length strong { color: var(--foreground) }
.note { font-size: 0.85rem }

.workbench { display: grid; grid-template: minmax(0, 1fr) / minmax(0, 1fr) 31rem; margin: 0 }
.figures { display: grid; grid-template-columns: minmax(0, 1fr); grid-auto-rows: max-content; gap: 0.6rem; padding: 1rem; overflow-y: auto }
.basics { display: grid; grid-template-columns: minmax(0, 1fr) 4.5rem 4.5rem; gap: 0.6rem }

.text-form { display: grid; grid-template-columns: auto minmax(0, 1fr); gap: 0.5rem }
.line-numbers, textarea { padding-block: 0.4rem; font-family: ui-monospace, monospace; line-height: 1.4rem }
.line-numbers { min-width: 1.6rem; border-block: 1px solid transparent; color: var(--muted-foreground); font-size: 0.8rem; text-align: end }
.line-numbers .danger { font-weight: 700 }
textarea { max-height: none; resize: none; white-space: pre }

/* Its height is fixed, so that the drawing doesn't move under a drag as problems come and go. */
.problems { flex: 1; min-width: 0; height: 3lh; align-content: center; overflow-y: auto; overflow-wrap: anywhere }
.problems p { max-width: none }

@media (max-width: 999px) {
  .workbench { display: block; overflow-y: auto }
  .figures { overflow: visible }
}

@media (max-width: 600px) {
  footer { flex-wrap: wrap; row-gap: 0 }
  .problems { flex-basis: 100%; height: auto; max-height: 5lh }
  .problems p { margin-bottom: 0.4rem }
}
