.marks, .mind, .turns { display: grid; margin: 0; padding: 0; list-style: none }
li { margin: 0 }
.because { color: var(--muted-foreground); font-size: 0.85rem }
.because span { white-space: nowrap }

.marks { gap: 0.65rem }
.marks li { display: grid; grid-template-columns: 3.4rem minmax(0, 1fr); gap: 0.75rem; align-items: start }

.percent {
  padding-block: 0.15rem;
  border-radius: var(--radius);
  background: var(--secondary);
  font-size: 0.85rem;
  text-align: center;
}

.met .percent { background: var(--success-soft); color: var(--success) }

.mind { grid-template-columns: fit-content(45%) 2rem minmax(0, 1fr); column-gap: 0.6rem; font-size: 0.9rem }
.mind li { display: grid; grid-column: 1 / -1; grid-template-columns: subgrid; align-items: baseline; padding: 0.1rem 0.5rem; border-radius: 4px }
.mind strong { font-variant-numeric: tabular-nums; text-align: end }
.mind .suspected { background: color-mix(in srgb, var(--who) 14%, transparent) }

.turns { gap: 0.4rem; font-size: 0.9rem }
.turns li { display: grid; grid-template-columns: 5.2rem minmax(0, 1fr); gap: 0.5rem; align-items: baseline }
.turns button { justify-self: start; font-size: inherit; font-variant-numeric: tabular-nums }
