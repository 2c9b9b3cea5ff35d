.record { width: 100%; max-width: none }
.record b { color: var(--primary-text) }
