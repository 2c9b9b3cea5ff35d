.shot-use { display: grid; gap: 0.25rem; margin: 0 }
.cell { background: color-mix(in srgb, #97712f var(--share), #1a1713) }
