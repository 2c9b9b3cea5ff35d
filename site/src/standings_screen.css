.winners {
  display: flex;
  flex-wrap: wrap;
  gap: 0.75rem 1.25rem;
  align-items: center;
  background: linear-gradient(100deg, var(--selected), var(--card) 70%);
}

.winners > div { flex: 1 1 12rem }
.winners small { color: var(--primary-text); font-weight: 600; letter-spacing: 0.08em; text-transform: uppercase }
.winners a { margin-inline-end: 0.25rem; color: inherit; font: 600 1.6rem var(--font-heading); text-decoration: none }
.winners a:hover { text-decoration: underline }
.trophy { width: 2.5rem; height: 2.5rem; color: var(--primary-text) }

a.row-link { color: var(--primary-text); font-weight: 600 }

/* The title's link covers its row, and would keep the pointer from the band's tips. */
.over-row { position: relative; z-index: 1; display: block; width: 100%; text-decoration: none }

/* A name and an address would push the scores out of sight on one line. */
.editor { white-space: normal; overflow-wrap: break-word }
