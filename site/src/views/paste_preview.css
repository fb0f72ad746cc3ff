section { display: grid; grid-template-columns: minmax(0, 1fr); gap: 0.35rem; margin-bottom: 1rem }
h3 { font-size: 1rem }
.added li { flex-wrap: wrap; gap: 0.25rem 0.75rem }
.added .words { flex-basis: 16rem }
label { min-height: 2.25rem; align-items: center; font-weight: normal }
