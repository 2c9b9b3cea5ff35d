.room {
  display: grid;
  grid-template: auto minmax(0, 1fr) / minmax(0, 5fr) minmax(0, 6fr) minmax(0, 8fr);
  gap: 0.75rem 1rem;
  margin-top: -0.75rem;
  height: max(32rem, calc(100dvh - var(--look-bars) - 5.5rem));
}

.room.closed { grid-template-columns: minmax(0, 2fr) minmax(0, 3fr) }
.closed .pane:focus-visible { outline: 2px solid var(--primary); outline-offset: -2px }

.toolbar { display: flex; flex-wrap: wrap; gap: 0.5rem 1.75rem; align-items: center; grid-column: 1 / -1; padding: 0.6rem 1rem }
.extras { --gap: 0.75rem }
/* The words in these change with an edit, so they mustn't decide where the toolbar wraps. */
.toolbar .score { width: 7.25rem }
.room:not(.closed) .extras { flex: 1 1 27rem; flex-wrap: nowrap; justify-content: end; min-width: 0; white-space: nowrap }
.switcher { display: none }

.pane { position: relative; overflow: hidden auto; padding-inline-end: 0.25rem; scrollbar-width: thin; outline: none }

.pane > h2 {
  margin-bottom: 0.5rem;
  color: var(--muted-foreground);
  font: 600 0.75rem var(--font-sans);
  letter-spacing: 0.08em;
  text-transform: uppercase;
}

.bin { display: grid; gap: 0.6rem; margin: 0; padding: 0; list-style: none }
.used { background: none }
.add-more { align-self: start }

.running-time { --tone: var(--success); display: grid; gap: 0.3rem; width: 15rem }
.running-time.under { --tone: var(--muted-foreground) }
.running-time.over { --tone: var(--destructive) }
.running-time strong { font-size: 1.25rem; font-variant-numeric: tabular-nums }
.running-time span { color: var(--tone); font-size: 0.85rem }

.rule-checks { width: 17rem; color: var(--success); font-size: 0.85rem }
.rule-checks p { display: flex; gap: 0.35rem; align-items: center; white-space: nowrap }
.rule-checks .broken { color: var(--destructive) }

.gauge { position: relative; height: 4px; border-radius: 2px; background: var(--secondary) }
.gauge > div { position: absolute }
.allowed { inset-block: -3px; border-inline: 2px solid var(--muted-foreground); background: #fff2 }
.elapsed { inset-block: 0; border-radius: 2px; background: var(--tone); transition: width 0.12s }

@media (width < 64rem) {
  .room { display: flex; flex-direction: column; height: auto }
  .switcher { display: flex; position: sticky; top: 3.25rem; z-index: 2 }
  .switcher button { flex: 1 }
  .pane { display: none; overflow: visible; padding: 0 }
  .pane > h2 { display: none }
  .showing-footage .footage, .showing-sequence .sequence, .showing-viewer .viewer { display: block }
  .toolbar { gap: 0.75rem }
  .room .toolbar .extras { display: contents; white-space: normal }
  .running-time { flex: 1 1 max(55%, 10.5rem); white-space: nowrap }
  .running-time span { display: block }
  .rule-checks { order: 2; width: 100% }
}
