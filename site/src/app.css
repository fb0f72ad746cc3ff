.masthead {
  --band: 14px;
  position: relative;
  display: flex;
  align-items: center;
  gap: 0.25rem;
  padding: 1.1rem max(var(--gutter), (100% - var(--page-width)) / 2) calc(1.1rem + var(--band));
  background: #6f1233 url(./mountains.svg) 70% calc(100% - var(--band)) / auto 80% repeat-x;
  color: #fff6e8;
}

/* A woven band runs along the bottom. */
.masthead::after {
  content: "";
  position: absolute;
  inset: auto 0 0;
  height: var(--band);
  border-block: 2px solid #f2b233;
  background:
    conic-gradient(from 135deg at 50% 0, #fff6e8 90deg, transparent 0) 0 0 / 20px 10px,
    repeating-linear-gradient(90deg, #d6336c 0 20px, #0f8a80 0 40px, #e8681a 0 60px, #3557b7 0 80px) 10px 0;
}

.masthead > :global(.ghost) { color: inherit }
.masthead > :global(.ghost:is(:hover, [aria-expanded=true])) { background: rgb(255 255 255 / 0.15) }
hgroup { margin-inline-end: auto; min-width: 0 }
h1 { font-size: clamp(1.35rem, 4vw, 2rem); line-height: 1.1; color: inherit }
hgroup p { color: #f6cfd0; font-size: 0.9375rem }

main {
  display: grid;
  grid-template-columns: minmax(0, 1fr);
  gap: 1.25rem;
  max-width: calc(var(--page-width) + 2 * var(--gutter));
  margin-inline: auto;
  padding: 1.25rem var(--gutter) 4rem;
}

.screen { display: grid; grid-template-columns: minmax(0, 1fr); gap: 1rem; padding: 0 }
.screens { margin: 0 }
.screens :global([role=tab]) { font-size: 1rem }

.count {
  min-width: 1.25rem;
  padding-inline: 0.35rem;
  border-radius: 1rem;
  background: var(--primary);
  color: var(--primary-foreground);
  font-size: 0.75rem;
  line-height: 1.25rem;
}

/* On a phone, the tabs are along the bottom, under her thumb. */
@media (max-width: 40rem) {
  main { padding-bottom: 6rem }
  :global(.toasts) { --toasts-inset: auto 1rem 4.75rem auto }

  .screens {
    position: fixed;
    inset: auto 0 0;
    z-index: 2;
    gap: 0;
    padding: 0 0 env(safe-area-inset-bottom);
    border-top: 1px solid var(--thread);
    background: var(--paper);
  }

  .screens :global([role=tab]) {
    position: relative;
    flex: 1;
    flex-direction: column;
    gap: 0.15rem;
    height: 3.75rem;
    font-size: 0.8125rem;
  }

  .screens :global(svg) { width: 1.35rem; height: 1.35rem }
  .count { position: absolute; top: 0.3rem; left: calc(50% + 0.75rem) }
}
