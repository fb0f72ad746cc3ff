# Reviews

## 2027-01-09, after "Must get" (f6ab074)

I tried the built page in Chromium, at a desktop's size and a phone's, and found four bugs. None
loses saved work, or breaks the limits or the rule on deleting.

### Bugs, worst first

Each starts from a new board, with the trip today, 200 MB of data and 60 minutes a day.

**1. A stray space inside a name makes a second subject or lesson, which looks just like the first.**
With 20 MB free, paste this. The second line has two spaces in "Social  Studies".

    Social Studies; The Incas; 10; 60
    Social  Studies; The Conquest; 10; 60
    Math; Fractions; 10; 60

- Right: The Incas and Fractions, or else a mistake on line 2. The page draws the two names the same,
  so she can't tell them apart, and the spec asks for another subject to turn to.
- Seen: no mistake, and the list is The Incas and The Conquest. "If you get stuck" has two rows for
  Social Studies, and each turns to the other Social Studies lesson.
- Line 2 also loses the line above as its prerequisite. With sizes of 15, 5 and 10 and 15 MB free,
  the list is The Conquest and Fractions, without The Incas.
- Titles do it too. Paste `Math; Linear  equations; 10; 60` with two spaces, move it to Learned, and
  paste the line with one. It's "1 new", and she's told to download the lesson that she has learned.

**2. When a Must get lesson and its prerequisite don't fit together, she isn't told so, and the advice
that she gets doesn't work.** Set 2 days between trips, and paste this.

    Math; Fractions; 1; 60
    English; Greetings; 1; 60
    Science; Rocks; 20; 30
    Science; Volcanoes; 35; 30

Press "I have it" on Fractions and Greetings, and "Start the data count again". Type 50 MB free, and
mark Volcanoes.

- Right: she's told that it takes 5 MB more space. That's all that keeps it out, since at 55 MB the
  list is Rocks, Volcanoes. README.md says that "Not this time" gives the reason.
- Seen: "The reason is below." Volcanoes says "It has to wait for “Rocks”", and Rocks says "You'll
  have enough without it. To get it sooner, put it higher in Wanted." Nothing says that she's short of
  space. After "Put it first" on Rocks, the list is still empty and the advice is the same.

**3. The space that a lesson "would take" is too little once she has stored more than would fit.**
With 50 MB free, paste `Math; Old; 10; 60`, `Math; Big; 55; 60` and `English; B; 10; 60`. Press "I have
it" on Old and move it to Learned, and then press "I have it" on Big. B says "Adding it would take
10 MB more space." In Make room, press "I deleted it" on Old, which is 10 MB.

- Right: B now fits, or else it asked for 25 MB to begin with. README.md said that the amounts that
  you're told would make it fit, and called that proved.
- Seen: B is still out, and still asks for 10 MB more. The warning to look up her free space does show
  throughout.

**4. Throwing away a form that has a bad number leaves a false alarm, which covers Save.** On a screen
of 390 by 800, add a lesson with the size `12,5`, which is refused in English. Press Cancel, and then
"Throw it away".

- Right: the form just closes, as she asked.
- Seen: "This page has changed, and your text may not have been saved. You had typed: “12,5”". It stays
  until it's dismissed, and each such form adds another. In the next lesson's form it lies over Save,
  so a tap there saves nothing.

### For the owner to decide

I saw each of these. They're deliberate or known, but could hurt her.

- **Should a Must get lesson's prerequisite stay in the list once the lesson is fetched?** With 50 MB
  free, list Math and English at 10 MB each, Rocks at 15, and Volcanoes at 35 after Rocks. Mark
  Volcanoes, tick it first, and press Start on it. Math takes Rocks's place, so she goes home with a
  test lesson that she can't get to.
- **Should a lesson that she's stuck on keep a Must get lesson out?** She's told to ask for help in
  town, but the marked lesson after it stays out, though it fits and the spec allows it.
- **Should a Must get lesson that's left out always be announced?** It is only when the checklist is
  empty. Otherwise the page can say "That's everything for this trip", and only its row in "Not this
  time" shows it.
- **Should it ask for just the space that it needs?** On the ticket's board with 30 MB free, a marked
  Volcanoes "would take 35 MB more space". With 5 MB more it's in the list, so she may give up for
  nothing.
- **Should the calendar have the Must get lesson?** Below a 7-hour lesson in Wanted, it's first in the
  list, but is on none of the week's days.
- **May a finished list grow again?** With 100 MB free, list two Math lessons and an English one, at
  10 MB and an hour each, and last a marked one of 35 MB and 7 hours. Tick the whole list, and press
  Start on the marked one. The list asks for 20 MB more, though her days are full.
- **Should a second subject still come before any amount of work?** On one board of 50 lessons, that
  gave 3 h 12 min where the same data could buy 6 h in two subjects, one resting on the other.

### Tried, with nothing more found

- 400 generated boards on the page, with marks, and 1,160 ticks and unticks. I checked prerequisites,
  limits, which marks got in, the lines' places, the free space and, on 50 boards, what can be deleted.
- 600 generated boards of 40 to 600 lessons in plain chains, against the exact fullest list. Nine fell
  short, all with 240 lessons or more, by 6% at worst. Of 240 boards where one chain rests on another,
  seven fell short: the one above, and the rest by 7% at worst. README.md had measured 5%.
- 27 odd pasted lists, such as CRLF, invisible marks, chat prefixes, markup and huge numbers.
- Saving a copy, replacing the board and getting it back, and copies that were cut short, doubled,
  nested, circular or far off in date.
- Quick double taps, an open form beside another tab's changes, the day after the trip, full storage,
  and a browser restarted offline in Spanish, in Lima's time zone.
- Three boards of 600 lessons, with up to 250 ticks. A tick took 0.1 to 0.4 s, and no step took over 6 s.

## 2027-01-09, a second look at the same code (cc00cf0)

I tried the built page in Chromium where the review above didn't: dragging, trips that are days off,
many weeks of use, middle-sized boards, the forms and small screens. I found three more bugs. None
loses saved work, or breaks the limits, the prerequisites or the rule on deleting.

### Bugs, worst first

Each starts from a new board, with the trip today, 7 days between trips and 60 minutes a day.

**1. Dragging a lesson to another column can add downloads that she doesn't need.** On a screen that
shows all four columns, with 200 MB of data and 200 MB free, paste this. The list is Algebra and
Reading, which is 10 MB and fills the week.

    Math; Algebra; 5; 240
    English; Reading; 5; 180
    Art; Video 1; 60; 20
    Art; Video 2; 60; 20
    Art; Video 3; 60; 20

Drag Algebra to On my phone, and then drag Reading there, below it.

- Right: "That's everything for this trip", as it is when she presses "I have it" on each. README.md
  says that the list stops at enough unless she asks to use spare data, and that lessons move by their
  buttons or by dragging. The videos were behind both lessons, and she never put them higher.
- Seen: after the first drag, the list is Reading and all three videos, 185 MB. After the second, her
  phone has the whole week's 7 hours, and she's still told to download 180 MB. A reload doesn't help.
- It also happens if she presses "I have it" on both, and then drags Algebra to Studying. The finished
  list grows by 180 MB. Pressing Start instead leaves it finished.

**2. On a board of only 22 lessons, the top of Wanted is left out though it fits, and she's told to put
it higher.** With 150 MB of data and 500 MB free, paste eight lines from `Science; Video 1; 20; 15; -`
to Video 8. Below them, paste 14 lines from `English; Reading 1; 2; 60; -` to Reading 14, with the even
ones in Math.

- Right: a list that begins with Video 1. Six videos and six readings are 132 MB, and fill the week in
  three subjects. The page says "Those at the top are chosen first", and README.md that her order
  decides among lists that are as good. It excepts only a "large board", and its examples of those
  have 72 lessons or more.
- Seen: the list is Readings 1 to 7, at 14 MB. Video 1, which is first in Wanted, says "You'll have
  enough without it. To get it sooner, put it higher in Wanted." "Put it first" on a video changes
  neither the list nor the advice.
- Remove Reading 14, which is last in Wanted and isn't in the list, and the list becomes those six
  videos and six readings.
- On generated boards of videos and readings, 200 of each size, the first lesson in Wanted got that
  advice on none with 20 lessons or fewer, on 8 with 40, on 18 with 60 and on 27 with 100.

**3. Being stuck on a lesson that has a long file name for its title pushes the tabs off a phone's
screen.** On a touch screen of 390 by 800, paste this, and press "I have it", "Start this lesson" and
"I'm stuck on it".

    Math; Aprendo_en_casa_semana_14_dia_3_secundaria_tercero_video_final.mp4; 1; 60

- Right: the title wraps, as it does on its card, and the tabs stay along the bottom.
- Seen: "You're stuck on…" runs off the side, and makes the page 600 pixels wide. The bar with Download
  list and Make room is out of sight, 370 pixels below the screen's edge, after a reload too. A name
  of 32 characters was fine.

### For the owner to decide

I saw each of these. They look deliberate, but could hurt her.

- **Should two subjects today outrank the whole week after the trip, when no download can help today?**
  With the trip 3 days off and 21 MB free, paste `Math; Fractions; 1; 60`, `Math; Decimals; 10; 210`,
  `Science; Speed; 10; 210; Fractions` and `English; Greetings; 20; 15`, and press "I have it" on
  Fractions. The list is Greetings alone, which leaves her 6 h 45 min short with "nothing else to turn
  to". Decimals and Speed would fit instead, and fill the week in two subjects.
- **Should the list plan for the help that she's told to ask for in town?** If she's stuck on the first
  lesson of a chain, none of the rest is listed, even with 195 MB to spare and an empty week. The advice
  is "Add more lessons to fill the gap", and not to clear the stuck mark once she has been helped.
- **Should ñ count as a letter of its own?** With "Sílabas con N" learned, pasting "Sílabas con Ñ" in
  that subject gives "1 unchanged", and the lesson isn't added. In one list, the second is refused.
- **Should she be able to correct a subject's accents or capitals?** With two lessons in "matematica",
  editing either to "Matemática" says "Saved", and keeps the old spelling.
- **Should the form warn of a lesson that's on the board already?** It takes the same subject and title
  again without a word, and the list then has her download both.
- **Should a learned lesson start afresh when she wants it again?** A 2-hour lesson that she marked 75%
  done, learned, deleted and moved back to Wanted counts as 30 minutes.

### Tried, with nothing more found

- 1,500 generated boards of up to 18 lessons, with the trip up to five days off, and stuck, partly done
  and marked lessons. I checked prerequisites, limits, each day of the calendar, the time that she's
  short, "If you get stuck", and that more data, more space or deleting helps when it's advised.
- 6,400 random steps on the example board, with about 640 jumps of the date and 400 presses of Undo.
  After each, I checked prerequisites, limits, the count of data and what can be deleted.
- Some 40 odd numbers in the lesson form and the limits, in English and in Peru's Spanish, such as `1,200`,
  `1.200`, `1:30` and `1.5 GB`. None was saved as a wrong amount.
- Going back after a change of language, and a frozen tab that wakes after another has saved. Undo
  erased nothing in either. Pressing Escape again and again in a form lost no text.
- A connection that hangs, or answers with an error or someone else's page. The saved page opened in
  about 3 s. A saved board that's cut short is announced, and one copy can be opened twice running.
- Links with accents and spaces, and Spanish in dark mode at 320 pixels wide.
- Changing the limits and the order after up to 236 ticks on 600 lessons, which took 0.7 s at most.
