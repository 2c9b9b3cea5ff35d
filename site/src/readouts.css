/* The words in these change with an edit, so each has a width, and none decides where the toolbar
   wraps. */
.score { width: 7.25rem }

.running-time { --tone: var(--success); display: grid; gap: 0.3rem; width: 15rem }
.running-time.under { --tone: var(--muted-foreground) }
.running-time.over { --tone: var(--destructive) }
.running-time strong { font-size: 1.25rem; font-variant-numeric: tabular-nums }
.running-time span { color: var(--tone); font-size: 0.85rem }

.rule-checks { width: 17rem; color: var(--success); font-size: 0.85rem }
.rule-checks p { display: flex; gap: 0.35rem; align-items: center; white-space: nowrap }
.rule-checks .broken { color: var(--destructive) }

.gauge { position: relative; height: 4px; border-radius: 2px; background: var(--secondary) }
.gauge > div { position: absolute }
.allowed { inset-block: -3px; border-inline: 2px solid var(--muted-foreground); background: #fff2 }
.elapsed { inset-block: 0; border-radius: 2px; background: var(--tone); transition: width 0.12s }

@media (width < 64rem) {
  .running-time { flex: 1 1 max(55%, 10.5rem); white-space: nowrap }
  .running-time span { display: block }
  .rule-checks { order: 2; width: 100% }
}
