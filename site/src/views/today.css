.suggestion {
  display: grid;
  gap: 0.75rem;
  padding: 1rem;
  border-radius: var(--radius);
  background: color-mix(in srgb, var(--subject) 10%, var(--paper));
}

.suggestion strong { font: 700 1.4rem/1.25 var(--font-heading) }
