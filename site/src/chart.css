.chart { display: grid; grid-template-columns: 1.6rem minmax(0, 1fr); gap: 3px 0.4rem }

.legend { display: flex; flex-wrap: wrap; gap: 0 1rem; grid-column: 1 / -1; margin: 0 0 0.6rem; padding: 0; list-style: none; font-size: 0.8rem }
.legend li { margin: 0 }
.legend b { display: inline-block; min-width: 2ch; font-variant-numeric: tabular-nums }

.axis { position: relative; margin-bottom: 5px; color: var(--muted-foreground); font-size: 0.7rem }
.axis span { position: absolute; right: 0; translate: 0 50%; white-space: nowrap }

.plot { position: relative; height: var(--chart-height, 10rem); margin-bottom: 5px; background: #0003; cursor: crosshair; touch-action: pan-y }
svg { display: block; width: 100%; height: 100%; overflow: visible }
line, polyline { vector-effect: non-scaling-stroke }
polyline { fill: none; stroke: var(--who); stroke-width: 2; stroke-linejoin: round }
polygon { fill: var(--who); opacity: 0.1 }
.splice { stroke: var(--border) }
.threshold { stroke: var(--muted-foreground); stroke-dasharray: 3 4 }

.playhead { position: absolute; inset-block: 0; border-left: 1.5px solid var(--primary); pointer-events: none }

.dot {
  position: absolute;
  width: 11px;
  height: 11px;
  border: 2px solid var(--who);
  border-radius: 50%;
  background: var(--who);
  translate: -50% 50%;
}

.dot.alibi { background: var(--background) }

.times { position: relative; grid-column: 2; height: 1rem; color: var(--muted-foreground); font-size: 0.7rem; line-height: 1 }
.times span { position: absolute; translate: -50%; font-variant-numeric: tabular-nums; white-space: nowrap }

.chart > .band { grid-column: 2 }
.band { display: flex; width: 100%; margin: 0; padding: 0; list-style: none; font-size: 0.7rem }
.band li { flex-basis: 0; min-width: 0; margin: 0; line-height: 1.35rem }

.band span { container-type: inline-size; display: block; height: 1.35rem; margin-inline: 1px; border-radius: 3px }

/* A label has no width unless there's room for all of it, or for its first few letters and "…". */
.band b {
  --needed: calc(0.3rem + min(var(--letters) * 0.75em, 3em));
  display: block;
  overflow: hidden;
  max-width: calc((100cqw - var(--needed)) * 1000);
  font-weight: inherit;
  text-indent: 0.3rem;
  text-overflow: ellipsis;
  white-space: nowrap;
}

.suspects { min-height: 1.35rem; border-radius: 3px; background: #ffffff0a }
.suspects span { background: var(--who); color: #14110d; font-weight: 600 }
.shots span { background: var(--secondary) }
