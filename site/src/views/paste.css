:global(dialog.paste) { width: 44rem; padding-bottom: 0; --code-min-height: 7rem; --code-max-height: 13rem }
h2 { margin-bottom: 0.75rem }
.format { display: grid; gap: 0.5rem; margin-bottom: 0.75rem }
.sample { display: grid; padding: 0.5rem 0.75rem; border-radius: var(--radius); background: var(--wool) }

/* In a fixed-width font the Spanish lines would wrap on a phone, and look like six. */
.sample code { padding: 0; background: none; font: inherit; font-size: 0.8125rem }
.verdict { margin-block: 0.75rem; font-weight: 600 }

/* The buttons stay in reach under a long preview. */
footer {
  position: sticky;
  bottom: 0;
  display: flex;
  justify-content: end;
  gap: 0.5rem;
  padding-block: 0.75rem;
  border-top: 1px solid var(--thread);
  background: inherit;
}
