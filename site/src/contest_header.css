.contest-header { display: flex; flex-wrap: wrap; gap: 0.75rem 2.5rem; align-items: center }
.contest-header hgroup { display: flex; flex: 0 1 auto; flex-wrap: wrap; gap: 0.25rem 1rem; align-items: baseline; margin: 0 }
.byline .badge { margin-inline-end: 0.25rem }
.contest-header > .row { margin-inline-start: auto }

.contest-links { display: flex; gap: 1.5rem }

.contest-links a {
  padding-block: 0.5rem;
  border-bottom: 2px solid transparent;
  color: var(--muted-foreground);
  font-weight: 500;
  text-decoration: none;
}

.contest-links a:hover { color: var(--foreground) }
.contest-links a[aria-current] { border-color: var(--primary); color: var(--foreground) }
