.deletable > .primary { justify-self: end }
li { flex-wrap: wrap; justify-content: end }
.words { flex-basis: 14rem }

.free { --fill: var(--wool-deep) }
.spare { --fill: #e9a820 }
.reference { --fill: #0f8a80 }
.unfinished { --fill: var(--primary) }

.picture { display: flex; align-items: center; gap: 1.5rem }

.phone {
  position: relative;
  flex: none;
  display: flex;
  flex-direction: column;
  gap: 2px;
  width: 7rem;
  height: 13.5rem;
  overflow: hidden;
  border: 5px solid var(--foreground);
  border-radius: 1.25rem;
}

.phone::before {
  content: "";
  position: absolute;
  inset: 0 32% auto;
  height: 0.45rem;
  border-radius: 0 0 6px 6px;
  background: var(--foreground);
}

.phone span { flex-basis: 2px; background: var(--fill); transition: flex-grow 0.3s }

dl { display: grid; grid-template-columns: 1fr; gap: 0.6rem; margin: 0 }
dl > div { display: block; padding-inline-start: 0.6rem; border-inline-start: 6px solid var(--fill) }
dt { color: var(--muted-foreground); font-size: 0.8125rem }
dd { margin: 0; font-weight: 600 }
