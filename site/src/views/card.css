.lesson { flex: 1; display: grid; gap: 0.2rem; min-width: 0 }
h3 { font: 600 0.95rem/1.3 var(--font-sans); overflow-wrap: anywhere }

.needs {
  display: flex;
  gap: 0.3rem;
  color: var(--muted-foreground);
  font-size: 0.8125rem;
  overflow-wrap: anywhere;
}

.needs :global(svg) { flex: none; margin-top: 0.15rem }
