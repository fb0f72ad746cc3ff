label { flex: 1; display: flex; align-items: center; gap: 0.85rem; min-width: 0; font-weight: 400; cursor: pointer }
input { flex: none; width: 1.4rem; height: 1.4rem; margin: 0 }
.done strong { color: var(--muted-foreground); text-decoration: line-through }
.needs { color: var(--muted-foreground); font-size: 0.8125rem }
li { counter-increment: step }
strong::before { content: counter(step) ". " }
.total { margin-top: -0.75rem; color: var(--muted-foreground) }
.early { display: flex; flex-wrap: wrap; align-items: center; gap: 0.5rem 0.75rem }
.early p { flex: 1 1 16rem }
