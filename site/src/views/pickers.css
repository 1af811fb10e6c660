.pickers {
  display: flex;
  flex-wrap: wrap;
  align-items: center;
  gap: 0.4rem 0.5rem;
  min-height: 3.3rem;
  padding: 0.5rem 1rem;
  border-bottom: 1px solid var(--border);
}

.key { column-gap: 1rem }
.picker { display: flex; align-items: center; gap: 0.45rem; flex: 1 1 11rem; max-width: 19rem; min-width: 0 }
.picker select { min-width: 0; text-overflow: ellipsis }
.outcome { flex: 1 0 10rem; max-width: none; text-align: end; white-space: nowrap; color: var(--muted-foreground) }
.outcome strong { color: var(--foreground); font-size: 1.25rem }

@media (max-width: 600px) {
  .picker { flex-basis: 16rem }
  .outcome { text-align: start }
}
