.corners { margin: 0; padding: 0; list-style: none }
.corners li { margin: 0; border-top: 1px solid var(--border) }

.corner {
  display: grid;
  grid-template-columns: auto 1fr auto;
  align-items: center;
  gap: 0 0.7rem;
  width: 100%;
  padding: 0.4rem 0.4rem;
  text-align: start;
}

.corner:hover { background: var(--muted) }
.corner > :global(.turn-number) { grid-row: span 2 }
.shape { font-weight: 600 }
.shape span { font-weight: 400 }
.verdict { color: var(--verdict); font-size: 0.85rem }
.quick { grid-column: 2 / -1; display: flex; flex-wrap: wrap; gap: 0 0.8rem; color: var(--muted-foreground); font-size: 0.82rem }
