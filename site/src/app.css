.masthead {
  --band: 14px;
  position: relative;
  display: flex;
  align-items: center;
  gap: 0.25rem;
  padding: 1.1rem max(var(--gutter), (100% - var(--page-width)) / 2) calc(1.1rem + var(--band));
  background: #6f1233 url(./mountains.svg) 70% calc(100% - var(--band)) / auto 80% repeat-x;
  color: #fff6e8;
}

/* A woven band runs along the bottom. */
.masthead::after {
  content: "";
  position: absolute;
  inset: auto 0 0;
  height: var(--band);
  border-block: 2px solid #f2b233;
  background:
    conic-gradient(from 135deg at 50% 0, #fff6e8 90deg, transparent 0) 0 0 / 20px 10px,
    repeating-linear-gradient(90deg, #d6336c 0 20px, #0f8a80 0 40px, #e8681a 0 60px, #3557b7 0 80px) 10px 0;
}

.masthead > :global(.ghost) { color: inherit }
.masthead > :global(.ghost:is(:hover, [aria-expanded=true])) { background: rgb(255 255 255 / 0.15) }
hgroup { margin-inline-end: auto; min-width: 0 }
h1 { font-size: clamp(1.35rem, 4vw, 2rem); line-height: 1.1; color: inherit }
hgroup p { color: #f6cfd0; font-size: 0.9375rem }

main {
  display: grid;
  grid-template-columns: minmax(0, 1fr);
  gap: 1.25rem;
  max-width: calc(var(--page-width) + 2 * var(--gutter));
  margin-inline: auto;
  padding: 1.25rem var(--gutter) 4rem;
}
