/* This keeps to one line, so that nothing moves under a thumb when the first trim changes it. */
.entry-status { min-width: 0; max-width: 19rem; margin: 0 }
.entry-status span { overflow: hidden; text-overflow: ellipsis }

@media (width < 64rem) {
  .entry-status { flex: 1 1 50%; max-width: none }
}
