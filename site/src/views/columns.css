.stages { display: grid; grid-template-columns: repeat(4, minmax(0, 1fr)); gap: 0.75rem }
.switcher { display: none }

.stage {
  display: flex;
  flex-direction: column;
  gap: 0.5rem;
  padding: 0.75rem 0.5rem;
  border-radius: 14px;
  background: var(--wool-deep);
}

header { display: flex; align-items: center; gap: 0.45rem; padding-inline: 0.4rem; overflow-wrap: normal }
h2 { font-size: 1.1rem }
header small { margin-inline-start: auto; color: var(--muted-foreground); white-space: nowrap }
.adding { display: flex; flex-wrap: wrap; gap: 0.5rem }
.adding button { flex: auto }
.adding button:not(.primary) { border: 1px solid var(--input); background: var(--paper) }
.hint { padding: 0.5rem 0.4rem }

.count {
  padding-inline: 0.45rem;
  border-radius: 1rem;
  background: var(--paper);
  font-size: 0.8125rem;
  font-weight: 600;
}

.stage :global(.sortable) {
  --sortable-surface: var(--paper);
  --sortable-border: var(--thread);
  flex: 1;
  min-height: 5rem;
}

.stage :global(.sortable-row) { align-items: start; gap: 0; padding: 0.25rem 0.25rem 0.5rem 0 }

@media (max-width: 64rem) {
  .stages { grid-template-columns: repeat(2, minmax(0, 1fr)) }
}

@media (max-width: 40rem) {
  .stages { grid-template-columns: minmax(0, 1fr) }
  .stage:not(.shown) { display: none }
  .switcher { display: grid; grid-template-columns: repeat(4, auto); gap: 0.25rem; margin-bottom: -0.5rem }

  .switcher button {
    display: grid;
    justify-items: center;
    gap: 0;
    padding: 0.35rem 0.2rem;
    border-radius: var(--radius);
    background: var(--wool-deep);
    font-size: 0.8125rem;
  }

  .switcher b { font-size: 1.1rem; line-height: 1.2 }
  .switcher [aria-pressed=true] { background: var(--foreground); color: var(--wool) }
}
