.poster { position: relative; display: flex; flex-direction: column; gap: 0.6rem; margin: 0 }
.poster h3 { font: 600 1.4rem/1.2 var(--font-heading) }
.poster:hover { border-color: var(--primary) }

/* The title's link covers the whole card. */
.poster a { color: inherit; text-decoration: none }
.poster a::after { content: ""; position: absolute; inset: 0 }

.premise {
  display: -webkit-box;
  overflow: hidden;
  -webkit-box-orient: vertical;
  -webkit-line-clamp: 3;
  color: var(--muted-foreground);
}
