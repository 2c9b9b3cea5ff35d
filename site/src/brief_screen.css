.to-do { display: block }
.to-do ul { margin: 0.4rem 0 0 }
.columns { align-items: stretch }
.premise { font: 1.15rem/1.5 var(--font-heading); white-space: pre-line }

.cast { display: flex; flex-wrap: wrap; gap: 0.4rem; margin: 0; padding: 0; list-style: none }
.cast li { margin: 0; padding: 0.2rem 0.75rem; border: 1px solid var(--border); border-radius: 1rem }

.goals { margin: 0 }
.goals li::marker { color: var(--primary-text); font-weight: 600 }

.limits, .cutting-rules { display: flex; flex-wrap: wrap; gap: 0.5rem 2.5rem; margin: 0 }
.limits { margin-top: auto }
dt { color: var(--muted-foreground); font-size: 0.85rem }
dd { margin: 0; font-size: 1.2rem; font-weight: 600 }
.reveal { flex-basis: 100% }
.reveal dd { font-size: 1rem }
