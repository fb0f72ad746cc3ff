h2 { display: flex; gap: 0.5rem; margin-bottom: 0.2rem; text-wrap: wrap }
h2 :global(svg) { flex: none; width: 1.15em; height: 1.15em; margin-top: 0.05em }
.enough { color: var(--good) }
.short { color: var(--caution) }

.calendar {
  display: grid;
  grid-auto-flow: column;
  grid-auto-columns: minmax(1.55rem, 1fr);
  gap: clamp(3px, 0.6vw, 8px);
  margin: 0 -4px;
  padding: 0 4px;
  overflow-x: auto;
  overflow-wrap: normal;
  list-style: none;
}

.calendar li { position: relative; display: grid; grid-template: 1.35rem 5.5rem auto / minmax(0, 1fr); margin: 0 }

.sittings {
  grid-row: 2;
  display: flex;
  flex-direction: column-reverse;
  overflow: hidden;
  border-radius: 7px;
  outline: 1px dashed var(--input);
  outline-offset: -1px;
}

.sittings span { position: relative; z-index: 1; flex: none; box-shadow: inset 0 1px var(--paper) }
.sittings span, i { background: var(--subject, var(--muted-foreground)); print-color-adjust: exact }

/* What isn't on the phone yet is woven more loosely. */
.sittings .coming, i.coming {
  background-image: repeating-linear-gradient(135deg, transparent 0 3px, color-mix(in srgb, var(--paper) 65%, transparent) 0 7px);
}

.beyond .sittings { outline: none; background: var(--wool-deep) }

.date { grid-row: 3; display: grid; justify-content: center; padding-top: 0.25rem; color: var(--muted-foreground); font-size: 0.7rem; line-height: 1.25; text-align: center }
.date b { color: var(--foreground); font-size: 0.85rem }
.town .date, .town .date b { color: var(--primary-text) }

.flag {
  grid-row: 1;
  display: flex;
  align-items: center;
  justify-content: center;
  gap: 0.2rem;
  container-type: inline-size;
  color: var(--primary-text);
  font-size: 0.75rem;
  font-weight: 600;
}

.flag :global(svg) { flex: none; width: 1rem; height: 1rem }
@container (width < 4rem) { .flag span { display: none } }

.key { column-gap: 1rem }
i { display: inline-block; width: 0.7rem; height: 0.7rem; margin-inline-end: 0.3rem; border-radius: 3px; vertical-align: -1px }

.agenda { margin-block: -0.5rem; border: 0; font-size: 0.875rem }
.agenda ol { display: grid; gap: 0.35rem; margin: 0 0 0.5rem; padding: 0; list-style: none }
.agenda li { margin: 0 }
