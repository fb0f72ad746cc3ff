h2 { margin-bottom: 1rem }
.pair { display: grid; grid-template-columns: 1fr 1fr; align-items: end; gap: 0.75rem }
.pair input { min-width: 0; width: 100% }
