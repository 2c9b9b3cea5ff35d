.room {
  display: grid;
  grid-template: auto minmax(0, 1fr) / minmax(0, 5fr) minmax(0, 6fr) minmax(0, 8fr);
  gap: 0.75rem 1rem;
  margin-top: -0.75rem;
  height: max(32rem, calc(100dvh - var(--look-bars) - 5.5rem));
}

.room.closed { grid-template-columns: minmax(0, 2fr) minmax(0, 3fr) }
.closed .pane:focus-visible { outline: 2px solid var(--primary); outline-offset: -2px }

.toolbar { display: flex; flex-wrap: wrap; gap: 0.5rem 1.75rem; align-items: center; grid-column: 1 / -1; padding: 0.6rem 1rem }
.extras { --gap: 0.75rem }
/* Their words change with an edit, so they mustn't decide where the toolbar wraps. */
.room:not(.closed) .extras { flex: 1 1 27rem; flex-wrap: nowrap; justify-content: end; min-width: 0; white-space: nowrap }
.switcher { display: none }

.pane { position: relative; overflow: hidden auto; padding-inline-end: 0.25rem; scrollbar-width: thin; outline: none }

.pane > h2 {
  margin-bottom: 0.5rem;
  color: var(--muted-foreground);
  font: 600 0.75rem var(--font-sans);
  letter-spacing: 0.08em;
  text-transform: uppercase;
}

@media (width < 64rem) {
  .room { display: flex; flex-direction: column; height: auto }
  .switcher { display: flex; position: sticky; top: 3.25rem; z-index: 2 }
  .switcher button { flex: 1 }
  .pane { display: none; overflow: visible; padding: 0 }
  .pane > h2 { display: none }
  .showing-footage .footage, .showing-sequence .sequence, .showing-viewer .viewer { display: block }
  .toolbar { gap: 0.75rem }
  .room .toolbar .extras { display: contents; white-space: normal }
}
