.guide { width: 100%; max-width: 42rem; margin: 1rem auto 3rem; font-size: 1.05rem }
.guide h1 { margin-bottom: 1rem }
.guide h2 { margin: 2rem 0 0.5rem; color: var(--primary-text); font: 600 1.35rem var(--font-heading) }
.guide .stats { display: grid; grid-template-columns: repeat(4, 1fr); gap: 1rem; margin-block: 1rem }
.aims dt { margin-top: 0.75rem; color: var(--foreground); font-size: inherit; font-weight: 600 }
.aims dd { margin: 0; color: var(--muted-foreground) }
