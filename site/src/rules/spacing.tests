// However a name is spaced, and however it gets onto the board, it's the same name.
import random
import ./board { Board }
import ./copies
import ./lesson { Lesson }
import ./pasting
import ./samples { board_of, january, sample }

const runs: List<Text> = [" ", "  ", "   ", "\u{a0}", " \u{a0}", "\u{202f}\u{2007}", "\u{3000}"]
const subjects: List<Text> = ["Social Studies", "social studies", "Arte y cultura"]
const titles: List<Text> = ["The Incas", "Week 1", "Week 1 review", "Clay"]

// Puts a drawn run of spaces between each two words.
fn respaced(name: Str, edit rng: random.Rng) -> Text {
  var text = ""
  for word in name.words() {
    if not text.is_empty() { text.add(runs[rng.below(runs.size)]) }
    text.add(word)
  }

  text
}

fn Lesson.respaced(self, edit rng: random.Rng) -> Lesson {
  Lesson { ..self, subject: respaced(@subject, edit rng), title: respaced(@title, edit rng) }
}

// Two of these may well have the same subject and title.
fn drawn_lessons(edit rng: random.Rng) -> List<Lesson> {
  List.filled_by(1 + rng.below(4), at => Lesson {
    ..sample(titles[rng.below(titles.size)]),
    id: at + 1,
    subject: subjects[rng.below(subjects.size)],
  })
}

// The board with the list applied, and the numbers of its bad lines.
fn after_pasting(take board: Board, lines: [Text]) -> (Board, List<Int>) {
  pasting.apply(edit board, lines.join("\n"), Set()) catch mistakes {
    return (board, mistakes.all.map(it => it.line))
  }

  (board, [])
}

test "a list does the same however its names and earlier lessons are spaced" (seed: u32) {
  var rng = random.new(seed), plain = List<Text>(), spaced = List<Text>()
  board = board_of(drawn_lessons(edit rng))
  for it in drawn_lessons(edit rng) {
    earlier = titles.get(rng.below(2 * titles.size)) else ""
    line = "{it.subject}; {it.title}; 10; 60; {earlier}"
    plain.push(line)
    spaced.push(respaced(line, edit rng))
  }

  expect after_pasting(board, spaced) == after_pasting(board, plain)
}

test "a lesson that's added or edited is the same however it's spaced" (seed: u32) {
  var rng = random.new(seed)
  lessons = drawn_lessons(edit rng)
  var plain = board_of(lessons), spaced = board_of(lessons.map(it => it.respaced(edit rng)))
  expect spaced == plain

  edited = drawn_lessons(edit rng)[0]
  plain.revise(edited)
  spaced.revise(edited.respaced(edit rng))
  expect spaced == plain
}

test "a saved board opens with just the same lessons however they were spaced" (seed: u32) {
  var rng = random.new(seed)
  lessons = drawn_lessons(edit rng)
  var saved = copies.write(board_of(lessons.map(it => Lesson {
    ..it,
    title: "title {it.id}",
    subject: "subject {it.id}",
  })))

  for it in lessons.map(it => it.respaced(edit rng)) {
    saved = saved.replace("title {it.id}", it.title).replace("subject {it.id}", it.subject)
  }

  var opened = copies.read_board(saved) else panic("it should read")
  opened.catch_up(january(10))
  expect opened == board_of(lessons)
}
