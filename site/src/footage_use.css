.shot-use { display: grid; gap: 0.25rem; align-content: start; margin: 0 }
.cell { background: color-mix(in srgb, #97712f var(--share), #1a1713) }

details { margin: 0; padding: 0; border: 0; color: var(--muted-foreground); font-size: 0.85rem }
summary { padding: 0; font-weight: normal }
details ul { margin: 0.25rem 0 0; padding: 0; list-style: none }
details li { margin: 0 }
