.stack { --gap: 0.5rem }
.stack :global(:is(button, .button)) { width: 100%; justify-content: start }

.example {
  display: flex;
  flex-wrap: wrap;
  align-items: center;
  gap: 0.4rem 0.5rem;
  padding: 0.5rem 0.5rem 0.5rem 1rem;
  border-radius: var(--radius);
  background: color-mix(in srgb, #f2b233 22%, var(--wool));
}

.example p { margin-inline-end: auto }
