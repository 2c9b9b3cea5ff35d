.who { color: var(--who); font-weight: 600 }

.cell.dropped { opacity: 0.25 }
.cell.elsewhere { background: repeating-linear-gradient(135deg, #6b5d4c 0 2px, #0000 2px 6px); opacity: 0.6 }

/* A stronger clue has a larger dot, and an alibi is a ring. */
.pip { flex: 0 1 auto; width: 11px; aspect-ratio: 1; border-radius: 50%; background: var(--who) }
.pip.hint { width: 7px }
.pip.damning { width: 15px }
.pip.alibi { width: 13px; border: 2.5px solid var(--who); background: none }

.clues { display: grid; gap: 0.4rem; margin: 0; padding: 0; list-style: none; font-size: 0.85rem }
.clues li { display: grid; margin: 0 }
.clues .elsewhere .clue-detail { color: var(--muted-foreground) }
.clues .dropped .clue-detail { color: var(--muted-foreground); text-decoration: line-through }

.shot { display: flex; flex-direction: column; gap: 0.6rem; margin: 0; padding: 0.9rem 1rem }
.shot-heading { display: flex; gap: 0.25rem; align-items: start }
.shot-heading > :first-child { flex: 1; min-width: 0 }
.shot h3 { font: 600 1.15rem/1.25 var(--font-heading) }
.description { font-size: 0.9rem }
