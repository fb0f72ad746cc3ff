.limit { display: grid; gap: 0.4rem }
.limit > .link { justify-self: start; font-size: 0.8125rem }
.pair { display: grid; grid-template-columns: 1fr 1fr; align-items: end; gap: 0.75rem }
.pair input, select { min-width: 0; width: 100% }

span { --fill: var(--thread) }
.used { --fill: var(--muted-foreground) }
.listed { --fill: var(--primary) }

.gauge { display: flex; height: 0.65rem; border-radius: 1rem; overflow: hidden; background: var(--thread) }
.gauge span { background: var(--fill); transition: flex-grow 0.3s }

.key { display: flex; flex-wrap: wrap; column-gap: 0.85rem; font-size: 0.8125rem }

.key span::before {
  content: "";
  display: inline-block;
  width: 0.55rem;
  height: 0.55rem;
  margin-inline-end: 0.3rem;
  border-radius: 50%;
  background: var(--fill);
}
