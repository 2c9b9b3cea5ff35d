.entry-status { margin: 0 }

@media (width < 64rem) {
  .entry-status { flex: 1 1 50% }
}
