.records { display: flex; justify-content: space-between; gap: 1rem; margin: 0 }
.records dt { color: var(--muted-foreground); font-size: 0.85rem; font-weight: 400 }
.records dd { margin: 0; font-size: 1.35rem; font-weight: 650 }

.left-out { display: grid; grid-template-columns: repeat(auto-fill, minmax(9rem, 1fr)); gap: 0.35rem }
.left-out p { grid-column: 1 / -1; max-width: none }
.left-out button { padding-inline: 0.3rem }

.laps { max-height: max(24rem, 100dvh - 19.5rem) }
.struck { color: var(--muted-foreground); text-decoration: line-through }
.choosers { display: inline-flex; gap: 0.3rem }
.choosers [aria-pressed=false] { background: var(--muted); color: var(--muted-foreground) }
.choosers [aria-pressed=false]:hover { color: var(--ink) }
