.overview { align-items: stretch }
.setup { display: grid; grid-template-columns: repeat(auto-fit, minmax(min(100%, 19rem), 1fr)); gap: 1rem }
ol { display: grid; gap: 0.75rem; margin: 0; padding-inline-start: 1.4rem; font-size: 1rem }
li::marker { color: var(--primary-text); font-weight: 700 }

/* On a phone the outlook is only on the download tab, so that the lessons are in sight here. */
@media (max-width: 40rem) {
  .overview > :global(.outlook) { display: none }
}
