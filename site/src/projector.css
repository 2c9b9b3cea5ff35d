.monitor {
  display: grid;
  grid-template-rows: auto 1fr auto;
  gap: 0.5rem;
  min-height: var(--monitor-height, 12rem);
  margin: 0;
  padding: 0.75rem 1.25rem;
  border-radius: var(--radius);
  background: radial-gradient(ellipse at 50% 40%, #2e261b, #060504 78%);
  box-shadow: inset 0 0 0 1px #fff1;
}

figcaption { color: var(--muted-foreground); font-size: 0.72rem; letter-spacing: 0.06em; text-transform: uppercase }

.picture {
  place-self: center;
  max-width: 30em;
  color: #f4e9d6;
  font: italic var(--monitor-text, 1.15rem) / 1.35 var(--font-heading);
  text-align: center;
  text-wrap: balance;
}

.subtitles { min-height: 1.6rem; text-align: center }
.subtitles p { color: var(--who); font-weight: 600 }

.transport { display: flex; gap: 0.75rem; align-items: center }
.transport input { flex: 1; min-width: 0 }
.time { color: var(--muted-foreground); font-size: 0.85rem; font-variant-numeric: tabular-nums; white-space: nowrap }
