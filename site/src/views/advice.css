.advice { display: flex; gap: 0.5rem; padding-top: 0.7rem; border-top: 1px solid var(--thread) }
.advice :global(svg) { flex: none; margin-top: 0.15rem; color: var(--caution) }
