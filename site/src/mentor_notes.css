.mentor-note {
  display: flex;
  gap: 0.75rem;
  margin-bottom: 0.6rem;
  padding: 0.7rem 1rem;
  border-radius: var(--radius);
  background: var(--selected);
}

.mentor-note > :global(svg) { flex: none; margin-top: 0.2rem; color: var(--primary-text) }
.mentor-note p { margin: 0; white-space: pre-line }
