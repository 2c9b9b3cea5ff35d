/* Each poster has a clapperboard's stripes along its top. */
.poster {
  position: relative;
  display: flex;
  flex-direction: column;
  gap: 0.6rem;
  margin: 0;
  padding-top: 2rem;
  background: repeating-linear-gradient(120deg, #d9cdb8 0 18px, #0a0908 18px 36px) top / 100% 12px no-repeat, var(--card);
}

.poster h3 { font: 600 1.4rem/1.2 var(--font-heading) }
.poster:hover { border-color: var(--primary) }

/* The title's link covers the whole card. */
.poster a { color: inherit; text-decoration: none }
.poster a::after { content: ""; position: absolute; inset: 0 }

.premise {
  display: -webkit-box;
  overflow: hidden;
  -webkit-box-orient: vertical;
  -webkit-line-clamp: 3;
  color: var(--muted-foreground);
}

.lineup { display: flex; flex-wrap: wrap; gap: 0 0.9rem; font-size: 0.85rem }
.lineup span { color: var(--who) }
.figures { margin-top: auto; padding-top: 0.6rem; border-top: 1px solid var(--border) }
