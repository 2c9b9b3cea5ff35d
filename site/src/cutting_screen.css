/* Its words change with an edit, so they mustn't decide where the toolbar wraps. */
.saving { flex: none; width: 4.5rem; white-space: nowrap }

@media (width < 64rem) {
  .saving { flex-grow: 1 }
}
