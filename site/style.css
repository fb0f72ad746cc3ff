@import "stet/look";

/* The colors are those of Andean weaving: cochineal red on undyed wool. */
@palette { color: #b0234f; gray: warm }

:root {
  --radius: 10px;
  --font-heading: "Iowan Old Style", Charter, "Noto Serif", Georgia, serif;
  --wool: light-dark(#f8f2e7, #191513);
  --wool-deep: light-dark(#efe6d5, #231e1b);
  --paper: light-dark(#fffdf8, #2e2824);
  --thread: light-dark(#e0d4bd, #453c35);
  --good: light-dark(#1b6e45, #7fd6a6);
  --caution: light-dark(#9a4a00, #f7b765);
  --page-width: 76rem;
  --gutter: clamp(0.875rem, 3vw, 2rem);
}

html, body { background: var(--wool) }

/* A title or a subject may be a long file name, wherever it's shown. */
body { overflow-wrap: anywhere }
[role=option] { white-space: normal }

button.small:not(.ghost, .primary), a.button.small {
  border: 1px solid var(--input);
  background: transparent;
}

button.small:not(.ghost, .primary):hover, a.button.small:hover { background: var(--wool-deep) }
.badge:not(.primary, .warning) { background: var(--wool-deep) }
h1, h2, h3, p { margin: 0 }
h1, h2 { font-family: var(--font-heading) }

[data-color="0"] { --subject: light-dark(#2459b8, #8db3ff) }
[data-color="1"] { --subject: light-dark(#b84a0c, #ffa56b) }
[data-color="2"] { --subject: light-dark(#17774f, #6fd3a3) }
[data-color="3"] { --subject: light-dark(#8337a8, #d6a0f2) }
[data-color="4"] { --subject: light-dark(#0b7285, #6ad0e0) }
[data-color="5"] { --subject: light-dark(#8a6500, #e8c655) }
[data-color="6"] { --subject: light-dark(#bd246c, #ff94c2) }
[data-color="7"] { --subject: light-dark(#59606b, #b9c0cc) }

.subject { color: var(--subject); font-weight: 600 }
.hint { color: var(--muted-foreground); font-size: 0.875rem }

/* A line of small facts about a lesson, with dots between them. */
.facts {
  display: flex;
  flex-wrap: wrap;
  column-gap: 0.6rem;
  color: var(--muted-foreground);
  font-size: 0.8125rem;
}

.panel {
  display: grid;
  grid-template-columns: minmax(0, 1fr);
  align-content: start;
  gap: 0.85rem;
  padding: 1rem 1.15rem;
  border: 1px solid var(--thread);
  border-radius: 14px;
  background: var(--paper);
}

.panel h2 { font-size: 1.2rem }
.panel > header { display: flex; align-items: start; justify-content: space-between; gap: 0.75rem }
.panel hgroup p { color: var(--muted-foreground) }

/* A list of lessons in a panel, each with its words and then its buttons. */
.rows { margin: 0; padding: 0; list-style: none }

.rows > li {
  display: flex;
  align-items: center;
  gap: 0.5rem;
  margin: 0;
  padding-block: 0.6rem;
  border-top: 1px solid var(--thread);
}

.rows > li:last-child { padding-bottom: 0 }
.words { flex: 1; display: grid; min-width: 0 }

/* A wide column and a narrow one, which become a single column on a phone. */
.sides { display: grid; grid-template-columns: minmax(0, 1fr) 23rem; align-items: start; gap: 1rem }
.side { display: grid; grid-template-columns: minmax(0, 1fr); gap: 1rem }

@media (max-width: 52rem) {
  .sides { grid-template-columns: minmax(0, 1fr) }
  .side { display: contents }
  .left-out { order: 1 }
}

@media (pointer: coarse) {
  button.small, a.button.small { min-width: 2.25rem; min-height: 2.25rem }
}
