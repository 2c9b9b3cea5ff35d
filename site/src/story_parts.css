.who { color: var(--who); font-weight: 600 }

.strip {
  display: flex;
  gap: 2px;
  padding: 7px 2px;
  border-radius: 3px;
  background:
    repeating-linear-gradient(90deg, #0000 0 4px, #57504a 4px 8px) 0 2px / 100% 3px no-repeat,
    repeating-linear-gradient(90deg, #0000 0 4px, #57504a 4px 8px) 0 calc(100% - 2px) / 100% 3px no-repeat,
    #050404;
}

.cell {
  display: flex;
  flex: 1 1 0;
  align-items: center;
  justify-content: center;
  min-width: 0;
  height: 20px;
  border-radius: 2px;
  background: #443c33;
  transition: opacity 0.12s;
}

.cell.dropped { opacity: 0.25 }

/* A stronger clue has a larger dot, and an alibi is a ring. */
.pip { flex: 0 1 auto; width: 11px; aspect-ratio: 1; border-radius: 50%; background: var(--who) }
.pip.hint { width: 7px }
.pip.damning { width: 15px }
.pip.alibi { width: 13px; border: 2.5px solid var(--who); background: none }

.clues { display: grid; gap: 0.4rem; margin: 0; padding: 0; list-style: none; font-size: 0.85rem }
.clues li { display: grid; margin: 0 }
.clues .dropped .clue-detail { color: var(--muted-foreground); text-decoration: line-through }

.shot { display: flex; flex-direction: column; gap: 0.6rem; margin: 0; padding: 0.9rem 1rem }
.shot-heading { display: flex; gap: 0.25rem; align-items: start }
.shot-heading > :first-child { flex: 1; min-width: 0 }
.shot h3 { font: 600 1.15rem/1.25 var(--font-heading) }
.description { font-size: 0.9rem }
