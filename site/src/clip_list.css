.clip { display: grid; grid-template-columns: minmax(0, 1fr); flex: 1; gap: 0.35rem; min-width: 0; padding: 0.5rem 0.35rem 0.5rem 0 }
.clip-heading { display: flex; flex-wrap: wrap; gap: 0 0.4rem; align-items: start }
.clip-title { display: flex; flex: 1 1 0; flex-wrap: wrap; gap: 0.15rem 0.4rem; align-items: center; min-width: 0 }
.clip h3 { font: 600 1.15rem/1.25 var(--font-heading) }
.kept { width: 100%; white-space: nowrap }
.too-short { justify-self: start }
.trimmer { margin-inline: calc(50% / var(--cells) - 16px) }

/* A swipe from a clip's handle moves the clip, so that's kept well away from the slider. */
.clips > :global(li > button) { align-self: start; margin-top: 0.35rem }

.fixed-clips { display: grid; gap: 0.6rem; margin: 0; padding: 0; list-style: none }
.fixed-clips .clip { padding: 0.75rem 1rem }
