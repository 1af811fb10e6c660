.story { display: grid; gap: 0.4rem; align-content: start; min-height: 5.4rem }
.story small { margin-inline-start: auto; color: var(--muted-foreground); font-size: 0.8rem; font-weight: 400 }

.change, .total, .note span { color: var(--ink, var(--muted-foreground)) }
.change { opacity: 0.8 }
.total { display: flex; align-items: center; justify-content: end; gap: 0.45rem }
.meter { display: flex; justify-content: end; width: 2.8rem; height: 0.5rem }
.meter span { border-radius: 2px; background: var(--ink) }

.sum { display: flex; justify-content: space-between; align-items: baseline; padding-inline: 0.5rem }
.sum strong { font-size: 1.1rem }

@media (max-width: 600px) {
  .meter { display: none }
}
