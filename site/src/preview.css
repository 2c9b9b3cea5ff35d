/* The chart, the scrubber and the screen all have to fit in a laptop's window. */
.preview { --chart-height: clamp(7rem, 18dvh, 15rem); --monitor-height: 9rem; gap: 0.5rem; padding: 0.9rem 1rem }
