.stages {
  display: grid;
  grid-template-columns: repeat(4, minmax(16rem, 1fr));
  gap: 0.75rem;
  overflow-x: auto;
  /* This keeps the text that's only for screen readers from widening the page. */
  position: relative;
}

.stage {
  display: flex;
  flex-direction: column;
  gap: 0.5rem;
  padding: 0.75rem 0.5rem;
  border-radius: 14px;
  background: var(--wool-deep);
}

header { display: flex; align-items: center; gap: 0.45rem; padding-inline: 0.4rem }
h2 { font-size: 1.1rem }
header small { margin-inline-start: auto; color: var(--muted-foreground); white-space: nowrap }
.hint { padding: 0.5rem 0.4rem }

.count {
  padding-inline: 0.45rem;
  border-radius: 1rem;
  background: var(--paper);
  font-size: 0.8125rem;
  font-weight: 600;
}

.stage :global(.sortable) {
  --sortable-surface: var(--paper);
  --sortable-border: var(--thread);
  flex: 1;
  min-height: 5rem;
}

.stage :global(.sortable-row) { align-items: start; gap: 0; padding: 0.25rem 0.25rem 0.5rem 0 }
