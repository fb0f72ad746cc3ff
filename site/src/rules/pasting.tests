import random
import ./copies
import ./lesson { Megabytes, Status }
import ./samples { board_of, january, listed, sample, two_chains }

test "a corrected list keeps her progress, and the download list follows its prerequisites" {
  var board = two_chains(january(10))
  board.move(1, :studying)
  board.set_progress(1, 2)
  board.move(4, :learned)
  text = """
    MATH; fractions; 45; 80
    Math; Mixed numbers; 5; 60
    Math; Décimals; 12; 60
    English; Greetings; 99; 99
    English; Numbers; 25; 60
    """

  preview = Preview(board, text)
  expect (preview.added.size, preview.changed.size, preview.unchanged) == (1, 2, 2)
  expect preview.kept_sizes.map(it => (it.lesson.id, it.lesson.size, it.listed)) == [(1, 30, 45)]
  apply(edit board, text, Set())
  expect board.course.lessons[0].minutes_left() == 40
  expect listed(board) == "Mixed numbers Decimals"
}

// The rest compares pasting with a slow model, on so few names that they often meet. Here a lesson
// is known by its place on the board.
const subjects: List<Text> = ["Música", "Art"]
const names: List<Text> = ["Añil", "Bead", "Clay", "Dye", "Easel"]

// `earlier` is none for a blank.
data Row { subject: Size, title: Size, size: Size, earlier: List<Int>?, has_link: Bool }

// A size of 0 is a bad field.
fn Row.text(self, is_shouted: Bool) -> Text {
  earlier = match @earlier {
    none => ""
    some([]) => "-"
    some(wanted) => wanted.map(at => names[at]).join(" + ")
  }

  named = "{subjects[@subject]}; {names[@title]}; {@size}; {30 * (1 + @size % 2)}; {earlier}"
  spelled = if is_shouted { named.replace("ú", "u").replace("ñ", "Ñ").upper_ascii() } else { named }
  if @has_link { "{spelled}; https://example.org" } else { spelled }
}

fn drawn_row(edit rng: random.Rng) -> Row {
  earlier = if rng.below(3) > 0 {
    none
  } else {
    some(List.filled_by(rng.below(3), _ => rng.below(5)))
  }

  Row {
    subject: rng.below(2),
    title: rng.below(5),
    size: if rng.below(20) == 0 { 0 } else { 1 + rng.below(3) },
    earlier,
    has_link: rng.below(4) == 0,
  }
}

fn board_of_few_names(edit rng: random.Rng) -> Board {
  lessons = List.filled_by(rng.below(7), at => Lesson {
    ..sample("", size: Megabytes.units(100 * (1 + rng.below(3))), needs: [rng.below(at + 1)]),
    subject: subjects[rng.below(2)],
    title: names[rng.below(5)],
    status: if rng.below(2) == 0 { :wanted } else { Status.all[rng.below(6)] },
    quarters_done: rng.below(4),
    is_reference: rng.below(4) == 0,
    is_must_get: rng.below(4) == 0,
  })

  var board = board_of(lessons)
  for id in 1..=lessons.size {
    if rng.below(3) == 0 { board.place(id, 1 + rng.below(lessons.size)) }
    if rng.below(5) > 0 { continue }
    board.move(id, :on_phone)
    if rng.below(2) == 0 { board.move(id, :wanted) }
  }

  board
}

fn places(lessons: [Lesson], subject: Size?, title: Size) -> List<Size> {
  var found = List<Size>()
  for at, it in lessons {
    is_in_subject = subject is not some(own) or it.subject == subjects[own]
    if is_in_subject and it.title == names[title] { found.push(at) }
  }

  found
}

fn leads_to(lessons: [Lesson], from: LessonId, to: LessonId) -> Bool {
  var reached: List<LessonId> = [from]
  for _ in lessons {
    for it in lessons {
      if reached.has(it.id) {
        for need in it.needs { reached.push_unique(need) }
      }
    }
  }

  reached.has(to)
}

// The lessons as they should be afterward, and the numbers of the bad lines.
fn modeled(board: Board, rows: [Row]) -> (List<Lesson>, List<Int>) {
  var lessons = copy board.course.lessons
  for row in rows {
    if not places(lessons, row.subject, row.title).is_empty() { continue }
    (subject, title) = (subjects[row.subject], names[row.title])
    lessons.push(Lesson { ..sample(""), id: lessons.size + 1, subject, title })
  }

  var bad = List<Int>(), gained = List<(Int, LessonId, LessonId)>()
  for at, row in rows {
    is_repeat = rows[..at].any(it => it.subject == row.subject and it.title == row.title)
    own = places(lessons, row.subject, row.title)
    if row.size == 0 or is_repeat or own.size > 1 { bad.push(at + 1) }
    if is_repeat or own.size > 1 { continue }

    var needs = List<LessonId>()
    above = rows[..at].last_where(it => it.subject == row.subject)
    if row.earlier is none
        and above is some(it)
        and places(lessons, it.subject, it.title) is [one] {
      needs.push(lessons[one].id)
    }

    for title in row.earlier else [] {
      near = places(lessons, row.subject, title)
      found = if near.is_empty() { places(lessons, none, title) } else { near }
      if found.size == 1 { needs.push(lessons[found[0]].id) } else { bad.push_unique(at + 1) }
    }

    edit lesson = lessons[own[0]]
    if lesson.status is :learned | :deleted { continue }
    is_fetched = board.trip.downloads.any(it => it.lesson == lesson.id)
    if lesson.status == :wanted and not is_fetched and row.size > 0 {
      lesson.size = Megabytes.units(100 * row.size)
    }

    lesson.minutes = 30 * (1 + row.size % 2)
    if row.has_link { lesson.link = "https://example.org" }
    for need in needs {
      if lesson.needs.has(need) { continue }
      lesson.needs.push(need)
      gained.push((at + 1, lesson.id, need))
    }
  }

  for (number, id, need) in gained {
    if leads_to(lessons, need, id) { bad.push_unique(number) }
  }

  (lessons, bad.sorted())
}

// A new lesson takes its spelling from its line, so only the lines for her own are respelled.
fn written(board: Board, rows: [Row]) -> Text {
  rows
    .map(it => it.text(not places(board.course.lessons, it.subject, it.title).is_empty()))
    .join("\n")
}

test "a list does what the model does, its preview says so, and a second time changes nothing" (
  seed: Int,
) {
  var rng = random.new(seed)
  for _ in 0..10 {
    board = board_of_few_names(edit rng)
    rows = List.filled_by(1 + rng.below(5), _ => drawn_row(edit rng))
    (text, (lessons, bad)) = (written(board, rows), modeled(board, rows))
    preview = Preview(board, text) catch mistakes {
      expect mistakes.all.map(it => it.line) == bad
      continue
    }

    (own, new) = (lessons[..board.course.lessons.size], lessons[board.course.lessons.size..])
    changed = own.filter(it => not board.course.lessons.has(it))
    expect bad.is_empty() and preview.added.map(it => it.lesson) == new
    expect Set.of(preview.changed.map(it => it.after.lesson)) == Set.of(changed)
    expect preview.unchanged == rows.size - new.size - changed.size

    // Her own lessons are ticked too, as they would be if another tab had just added them.
    known = lessons.filter(_ => rng.below(3) == 0)
    var after = copy board
    apply(edit after, text, Set.of(known.map(name_of)))
    expect after.course.lessons
      == own + new.map(it => if known.has(it) { Lesson { ..it, status: :deleted } } else { it })

    // A copy is refused if it has a circle or a missing prerequisite.
    expect copies.read_board(copies.write(after)) == after

    var again = copy after
    apply(edit again, text, Set.of(lessons.map(name_of)))
    expect again == after and Preview(after, text).changes_nothing()
  }
}

test "no text breaks a preview" (text: Text) {
  _ = Preview(two_chains(january(10)), text) catch mistakes {
    expect not mistakes.all.is_empty()
    return
  }
}
