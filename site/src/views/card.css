.lesson { flex: 1; display: grid; gap: 0.15rem; min-width: 0 }
header { display: flex; align-items: start; justify-content: space-between }
h3 { padding-top: 0.4rem; font: 600 0.95rem/1.3 var(--font-sans) }

.needs {
  display: flex;
  gap: 0.3rem;
  color: var(--muted-foreground);
  font-size: 0.8125rem;
}

.needs :global(svg) { flex: none; margin-top: 0.15rem }

footer { display: flex; flex-wrap: wrap; align-items: center; gap: 0.35rem; padding: 0.25rem 0.25rem 0 0 }
footer:empty { display: none }
footer > :global(button:first-of-type) { margin-inline-start: auto }

/* The bar has a fourth quarter, which is only filled by finishing the lesson. */
.progress { display: grid; grid-template-columns: repeat(4, 1fr); gap: 2px; margin: 0.35rem 0.25rem 0.15rem 0 }
.progress::after { content: ""; border: 1px dashed var(--thread); border-radius: 0 6px 6px 0 }

.progress button {
  min-height: 1.75rem;
  border-radius: 0;
  background: var(--wool-deep);
  color: var(--muted-foreground);
  font-size: 0.75rem;
  text-align: center;
}

.progress button:first-child { border-radius: 6px 0 0 6px }
.progress button[aria-pressed=true] { background: var(--subject); color: var(--paper) }
