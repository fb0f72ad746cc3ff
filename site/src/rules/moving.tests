import random
import ./drawn { drawn_board, with_marks }
import ./lesson { Lesson }
import ./samples { board_of, january, list_for, listed, marking, sample, titles }
import ./study

fn shown(board: Board) -> Shown {
  Shown { list: list_for(board).map(it => it.id), today: january(10) }
}

test "the order that she drags her phone's lessons into is the one that she studies them in" {
  var board = board_of([sample("M1"), sample("E1"), sample("S1"), sample("M2")])
  for (id, before) in [(1, none), (2, some(1)), (3, some(1))] {
    drop(edit board, id, :on_phone, before, shown(board))
  }

  expect titles(study.usable(board.course)) == "E1 S1 M1"
  expect study.next_lesson(board.course)?.title == "E1"
  put_first(edit board, 3, shown(board))
  expect titles(board.course.column(:on_phone)) == "S1 E1 M1"
}

test "a lesson that was dragged to her phone has its old place in Wanted if it's unticked" {
  var board = board_of([sample("M1"), sample("M2")])
  drop(edit board, 1, :on_phone, none, shown(board))
  board.cancel_download(1)
  expect titles(board.course.column(:wanted)) == "M1 M2"
}

test "a drag in Learned or in Wanted also gives the lesson its place in the columns that it goes to" {
  (stage, next) = each((Stage.learned, Stage.wanted), (:wanted, :on_phone))
  var board = board_of([sample("M1"), sample("M2")])
  press(edit board, 1, stage, shown(board))
  drop(edit board, 2, stage, 1, shown(board))
  expect titles(board.course.column(stage)) == "M2 M1"
  for id in 1..=2 { press(edit board, id, next, shown(board)) }

  expect titles(board.course.column(next)) == "M2 M1"
}

test "putting a stored lesson first brings forward what it needs, unless the list is finished" {
  var board = board_of(
    [
      sample("M1"),
      sample("M2"),
      sample("M3"),
      sample("M4", minutes: 5, needs: [3], status: :on_phone),
    ],
    days: 2,
  )

  is_finished = each(false, true)
  if is_finished {
    for id in 1..=2 { press(edit board, id, :on_phone, shown(board)) }
  }

  put_first(edit board, 4, shown(board))
  expect listed(board) == if is_finished { "" } else { "M3 M1" }
  expect board.course.column(:on_phone)[0].id == 4
}

test "beginning a lesson before the list is finished has the rest of it chosen afresh" {
  lessons = [
    sample("M1"),
    sample("E1"),
    sample("S1", size: 15, minutes: 30),
    sample("S2", size: 35, minutes: 30, needs: [3]),
  ]
  var board = marking(board_of(lessons, space: 50), "S2")
  press(edit board, 4, :on_phone, shown(board))
  expect listed(board) == "S1"
  press(edit board, 4, :studying, shown(board))
  expect listed(board) == "M1"
}

// She has data to spare, and a marked lesson may be long enough to fill her days by itself.
fn roomy_board(seed: Int) -> Board {
  var rng = random.new(seed), board = with_marks(drawn_board(seed, 12), seed)
  board.trip.allowance += 100
  for lesson in board.course.lessons.filter(it => it.is_must_get) {
    board.revise(Lesson { ..lesson, minutes: 30 + rng.below(400) })
  }

  board
}

fn one_of(edit rng: random.Rng, lessons: [Lesson]) -> LessonId? {
  lessons.get(rng.below(lessons.size + 1))?.id
}

// Drops the lesson at a drawn place in the column, and expects it to land there.
fn drag(edit board: Board, id: LessonId, stage: Stage, edit rng: random.Rng) {
  var expected = board.course.column(stage).map(it => it.id).filter(it => it != id)
  at = rng.below(expected.size + 1)
  drop(edit board, id, stage, expected.get(at), shown(board))
  expected.insert(at, id)
  expect board.course.column(stage).map(it => it.id) == expected
}

test "a day of dragging gives the same lists as one of pressing I have it and Start" (seed: u32) {
  var rng = random.new(seed), pressed = roomy_board(seed)
  var dragged = copy pressed
  for _ in 0..8 {
    id = one_of(edit rng, list_for(pressed))
      else one_of(edit rng, pressed.course.lessons)
      else continue
    stage = if rng.below(2) == 0 { Stage.on_phone } else { :studying }
    drag(edit dragged, id, stage, edit rng)
    if pressed.course.find(id)?.status == :wanted {
      press(edit pressed, id, :on_phone, shown(pressed))
    }

    press(edit pressed, id, stage, shown(pressed))
    expect list_for(dragged) == list_for(pressed)
  }
}

test "however she finished the list, it stays so as she starts and reorders lessons" (seed: u32) {
  var rng = random.new(seed), board = roomy_board(seed)
  while list_for(board) is [first, ..] {
    id = one_of(edit rng, list_for(board)) else first.id
    press(edit board, id, if rng.below(4) == 0 { :studying } else { :on_phone }, shown(board))
  }

  for _ in 0..8 {
    id = one_of(edit rng, board.course.lessons.filter(it => it.has_file())) else continue
    match rng.below(4) {
      0 => press(edit board, id, :studying, shown(board))
      1 => put_first(edit board, id, shown(board))
      2 => drag(edit board, id, :studying, edit rng)
      else => drag(edit board, id, :on_phone, edit rng)
    }

    expect list_for(board).is_empty()
  }
}
