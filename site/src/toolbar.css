header {
  grid-area: head;
  display: flex;
  flex-wrap: wrap;
  align-items: center;
  justify-content: space-between;
  gap: 0.25rem 1rem;
  padding: 0.6rem 1rem;
}

h1 { margin: 0; font-size: 1.45rem; font-weight: 400; letter-spacing: 0.01em; color: #f0cd7b }

.actions { display: flex; gap: 0.25rem }

/* Where the words don't fit beside their icons, they go under them. */
@media (width < 72rem) {
  .actions > :global(button) {
    flex-direction: column;
    justify-content: start;
    gap: 0.2rem;
    height: auto;
    padding: 0.35rem 0.4rem;
    font-size: 0.72rem;
    line-height: 1.1;
  }
}

@media (width < 46rem) {
  header { justify-content: center; padding-inline: 0.5rem }
  .actions { width: 100%; gap: 0 }
  .actions > :global(button) { flex: 1 1 min-content; padding-inline: 0.2rem; white-space: normal }
}
