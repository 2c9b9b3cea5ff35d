.posters {
  display: grid;
  grid-template-columns: repeat(auto-fill, minmax(min(20rem, 100%), 1fr));
  gap: 1rem;
  padding: 0;
  list-style: none;
}

.poster { position: relative; display: flex; flex-direction: column; gap: 0.6rem; margin: 0 }
.poster h3 { font: 600 1.4rem/1.2 var(--font-heading) }

.premise {
  display: -webkit-box;
  overflow: hidden;
  -webkit-box-orient: vertical;
  -webkit-line-clamp: 3;
  color: var(--muted-foreground);
}
