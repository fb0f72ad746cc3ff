# Reviews

## 2027-01-09, after "Must get" (f6ab074)

I tried the built page in Chromium, at a desktop's size and a phone's, and found four bugs. None
loses saved work, or breaks the limits or the rule on deleting.

### Bugs, worst first

Each starts from a new board, with the trip today, 200 MB of data and 60 minutes a day.

**1. A stray space inside a name makes a second subject or lesson, which looks just like the first.**
With 20 MB free, paste this. The second line has two spaces in "Social  Studies".

    Social Studies; The Incas; 10; 60
    Social  Studies; The Conquest; 10; 60
    Math; Fractions; 10; 60

- Right: The Incas and Fractions, or else a mistake on line 2. The page draws the two names the same,
  so she can't tell them apart, and the spec asks for another subject to turn to.
- Seen: no mistake, and the list is The Incas and The Conquest. "If you get stuck" has two rows for
  Social Studies, and each turns to the other Social Studies lesson.
- Line 2 also loses the line above as its prerequisite. With sizes of 15, 5 and 10 and 15 MB free,
  the list is The Conquest and Fractions, without The Incas.
- Titles do it too. Paste `Math; Linear  equations; 10; 60` with two spaces, move it to Learned, and
  paste the line with one. It's "1 new", and she's told to download the lesson that she has learned.

**2. When a Must get lesson and its prerequisite don't fit together, she isn't told so, and the advice
that she gets doesn't work.** Set 2 days between trips, and paste this.

    Math; Fractions; 1; 60
    English; Greetings; 1; 60
    Science; Rocks; 20; 30
    Science; Volcanoes; 35; 30

Press "I have it" on Fractions and Greetings, and "Start the data count again". Type 50 MB free, and
mark Volcanoes.

- Right: she's told that it takes 5 MB more space. That's all that keeps it out, since at 55 MB the
  list is Rocks, Volcanoes. README.md says that "Not this time" gives the reason.
- Seen: "The reason is below." Volcanoes says "It has to wait for “Rocks”", and Rocks says "You'll
  have enough without it. To get it sooner, put it higher in Wanted." Nothing says that she's short of
  space. After "Put it first" on Rocks, the list is still empty and the advice is the same.

**3. The space that a lesson "would take" is too little once she has stored more than would fit.**
With 50 MB free, paste `Math; Old; 10; 60`, `Math; Big; 55; 60` and `English; B; 10; 60`. Press "I have
it" on Old and move it to Learned, and then press "I have it" on Big. B says "Adding it would take
10 MB more space." In Make room, press "I deleted it" on Old, which is 10 MB.

- Right: B now fits, or else it asked for 25 MB to begin with. README.md said that the amounts that
  you're told would make it fit, and called that proved.
- Seen: B is still out, and still asks for 10 MB more. The warning to look up her free space does show
  throughout.

**4. Throwing away a form that has a bad number leaves a false alarm, which covers Save.** On a screen
of 390 by 800, add a lesson with the size `12,5`, which is refused in English. Press Cancel, and then
"Throw it away".

- Right: the form just closes, as she asked.
- Seen: "This page has changed, and your text may not have been saved. You had typed: “12,5”". It stays
  until it's dismissed, and each such form adds another. In the next lesson's form it lies over Save,
  so a tap there saves nothing.

### For the owner to decide

I saw each of these. They're deliberate or known, but could hurt her.

- **Should a Must get lesson's prerequisite stay in the list once the lesson is fetched?** With 50 MB
  free, list Math and English at 10 MB each, Rocks at 15, and Volcanoes at 35 after Rocks. Mark
  Volcanoes, tick it first, and press Start on it. Math takes Rocks's place, so she goes home with a
  test lesson that she can't get to.
- **Should a lesson that she's stuck on keep a Must get lesson out?** She's told to ask for help in
  town, but the marked lesson after it stays out, though it fits and the spec allows it.
- **Should a Must get lesson that's left out always be announced?** It is only when the checklist is
  empty. Otherwise the page can say "That's everything for this trip", and only its row in "Not this
  time" shows it.
- **Should it ask for just the space that it needs?** On the ticket's board with 30 MB free, a marked
  Volcanoes "would take 35 MB more space". With 5 MB more it's in the list, so she may give up for
  nothing.
- **Should the calendar have the Must get lesson?** Below a 7-hour lesson in Wanted, it's first in the
  list, but is on none of the week's days.
- **May a finished list grow again?** With 100 MB free, list two Math lessons and an English one, at
  10 MB and an hour each, and last a marked one of 35 MB and 7 hours. Tick the whole list, and press
  Start on the marked one. The list asks for 20 MB more, though her days are full.
- **Should a second subject still come before any amount of work?** On one board of 50 lessons, that
  gave 3 h 12 min where the same data could buy 6 h in two subjects, one resting on the other.

### Tried, with nothing more found

- 400 generated boards on the page, with marks, and 1,160 ticks and unticks. I checked prerequisites,
  limits, which marks got in, the lines' places, the free space and, on 50 boards, what can be deleted.
- 600 generated boards of 40 to 600 lessons in plain chains, against the exact fullest list. Nine fell
  short, all with 240 lessons or more, by 6% at worst. Of 240 boards where one chain rests on another,
  seven fell short: the one above, and the rest by 7% at worst. README.md had measured 5%.
- 27 odd pasted lists, such as CRLF, invisible marks, chat prefixes, markup and huge numbers.
- Saving a copy, replacing the board and getting it back, and copies that were cut short, doubled,
  nested, circular or far off in date.
- Quick double taps, an open form beside another tab's changes, the day after the trip, full storage,
  and a browser restarted offline in Spanish, in Lima's time zone.
- Three boards of 600 lessons, with up to 250 ticks. A tick took 0.1 to 0.4 s, and no step took over 6 s.
