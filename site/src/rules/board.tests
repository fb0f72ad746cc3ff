import ./copies { read_board, write }
import ./lesson { FileSize }
import ./samples { board_of, january, sample }
import ./trip { days_after }

fn Board.amounts(self) -> (Megabytes, Megabytes) { (@trip.data_left(), @free_space()) }

fn one_lesson() -> Board { board_of([sample("M1", size: 12.5)], data: 50, space: 80) }

test "a lesson takes data and space once on its way across the board" {
  var board = one_lesson()
  for stage in [Stage.on_phone, :on_phone, :studying, :learned] {
    board.move(1, stage)
    expect board.amounts() == (37.5, 67.5)
  }

  board.set_status(1, :deleted)
  expect board.amounts() == (37.5, 80)
}

test "a lesson that she already knew takes nothing, until she fetches it to study again" {
  var board = one_lesson()
  board.move(1, :learned)
  expect board.amounts() == (50, 80) and board.course.lessons[0].status == :deleted
  board.move(1, :studying)
  expect board.amounts() == (37.5, 67.5)
}

test "moving a lesson back frees its space, but only canceling its download returns the data" {
  var board = one_lesson()
  board.move(1, :on_phone)
  board.move(1, :wanted)
  expect board.amounts() == (37.5, 80)
  board.move(1, :on_phone)
  for _ in 0..2 {
    board.cancel_download(1)
    expect board.amounts() == (37.5, 80)
  }
}

test "unticking takes back that lesson's download alone, and only until she begins it" {
  var board = board_of([sample("M1", size: 1), sample("M2", size: 2), sample("M3", size: 4)])
  for id in 1..=3 { board.move(id, :on_phone) }

  board.move(3, :studying)
  for id in [1, 3] { board.cancel_download(id) }

  expect board.amounts() == (994, 994)
  expect board.course.lessons.map(it => it.status) == [:wanted, :on_phone, :studying]
}

test "a lesson from the last trip can't be unticked for more data on this one" {
  var board = one_lesson()
  board.move(1, :on_phone)
  board.trip.catch_up(january(11))
  board.cancel_download(1)
  expect board.amounts() == (50, 67.5) and board.course.lessons[0].status == :on_phone
}

test "removing a lesson returns neither data nor space" {
  var board = one_lesson()
  board.move(1, :on_phone)
  board.remove(1)
  expect board.amounts() == (37.5, 67.5)
}

test "a corrected size corrects the data and the space" {
  var board = one_lesson()
  board.move(1, :on_phone)
  board.revise(Lesson { ..sample("M1", size: 20), id: 1 })
  expect board.amounts() == (30, 60)
  board.revise(Lesson { ..sample("M1", size: 5), id: 1 })
  expect board.amounts() == (45, 75)
}

test "storing too much and taking it off again doesn't make up space" {
  var board = board_of([sample("M1", size: 30)], space: 10)
  board.move(1, :on_phone)
  expect board.free_space() == 0
  board.move(1, :wanted)
  expect board.free_space() == 10
}

test "a stuck lesson stays stuck when it's moved within its column" {
  var board = board_of([sample("M1", status: :stuck)])
  board.move(1, :studying)
  expect board.course.lessons[0].status == :stuck
}

fn marked_lesson() -> Board {
  var board = one_lesson()
  board.set_must_get(1, true)
  board
}

fn Board.is_marked(self) -> Bool { @course.lessons[0].is_must_get }

test "a mark stays through a tick, an untick, an edit, a pasted list, a copy and the next trip" {
  var board = marked_lesson()
  board.move(1, :on_phone)
  expect board.is_marked()
  board.cancel_download(1)
  expect board == marked_lesson()
  board.revise(Lesson { ..sample("M1", size: 20), id: 1 })
  board.merge([Lesson { ..sample("M1", size: 15), id: 1 }])
  board.catch_up(january(11))
  expect board.is_marked() and read_board(write(board)) == board
}

test "a mark goes once the lesson is learned, from whichever column, and doesn't come back" {
  var board = marked_lesson()
  board.move(1, each(Stage.wanted, :on_phone, :studying))
  expect board.is_marked()
  board.move(1, :learned)
  expect not board.is_marked()
  board.move(1, :wanted)
  expect not board.is_marked()
}

test "only a wanted lesson can be marked, but one that's on the phone can be cleared" {
  var board = marked_lesson()
  board.set_must_get(1, false)
  expect board == one_lesson()
  board = marked_lesson()
  board.move(1, :on_phone)
  for is_must_get in [false, true] {
    board.set_must_get(1, is_must_get)
    expect not board.is_marked()
  }
}

test "a listed lesson is corrected in its place, and new ones follow with the next ids" {
  own = Lesson { ..sample("M2", needs: [1]), link: "https://example.org/a", is_reference: true }
  var board = board_of([sample("M1"), own])
  link = each("", "https://example.org/b")
  board.merge([
    Lesson { ..sample("M3", needs: [4]), id: 3 },
    Lesson { ..sample("m2", size: 12, minutes: 80, needs: [3, 1]), id: 2, link },
    Lesson { ..sample("M4"), id: 4 },
  ])

  kept_link = if link.is_empty() { own.link } else { link }
  expect board.course.lessons[1]
    == Lesson { ..own, id: 2, size: 12, minutes: 80, needs: [1, 3], link: kept_link }
  expect board.course.lessons.map(it => it.needs) == [[], [1, 3], [4], []]
  expect board.course.next_id == 5
}

test "a list leaves a learned lesson alone, and the size of one that's stored or was fetched" {
  var board = board_of([
    sample("M1", status: each(:learned, :deleted)),
    sample("M2", status: :stuck),
    sample("M3"),
    sample("M4"),
  ])

  board.move(3, :on_phone)
  board.move(3, :wanted)
  board.merge(board.course.lessons.map(it => Lesson { ..it, size: 5, minutes: 30 }))
  expect board.course.lessons.map(it => (it.size, it.minutes))
    == [(10, 60), (10, 30), (10, 30), (5, 30)]
  expect board.free_space() == 1000 and board.trip.data_used() == 10
}

test "the example becomes her own once a list changes it" {
  var board = board_of([sample("M1")])
  board.is_example = true
  board.merge([Lesson { ..sample("M1"), id: 1 }])
  expect board.is_example
  board.merge([Lesson { ..sample("M1", minutes: 5), id: 1 }])
  expect not board.is_example
}

// The rest of this file follows the free space through all that she can do to a board.

type Pick = Int where 0 <= it <= 2
type Tens = Int where 1 <= it <= 6

type Deed =
  | type_space(Tens)
  | move(Pick, Stage)
  | tick(Pick)
  | untick(Pick)
  | resize(Pick, Tens)
  | mark_deleted(Pick)
  | replace(Pick, Status)
  | count_data_again
  | wait_for_next_trip
  | reload

fn megabytes(tens: Tens) -> FileSize { Megabytes.units(1000 * tens) }

fn three_lessons() -> Board {
  board_of([sample("M1", size: 30), sample("M2"), sample("E1", status: :on_phone)], space: 50)
}

fn carry_out(edit board: Board, deed: Deed) {
  lessons = copy board.course.lessons
  match deed {
    :type_space(tens) => board.set_free_space(megabytes(tens))
    :move(at, stage) => board.move(lessons[at].id, stage)
    :tick(at) => board.move(lessons[at].id, :on_phone)
    :untick(at) => board.cancel_download(lessons[at].id)
    :resize(at, tens) => board.revise(Lesson { ..lessons[at], size: megabytes(tens) })
    :mark_deleted(at) => if lessons[at].has_file() { board.set_status(lessons[at].id, :deleted) }
    :replace(at, status) => {
      board.remove(lessons[at].id)
      board.add(sample("S1", status: status))
    }
    :count_data_again => board.trip.downloads.clear()
    :wait_for_next_trip => board.catch_up(days_after(board.trip.day, 1))
    :reload => board = read_board(write(board)) else panic("a copy should read back")
  }
}

test "her free space only rises above what she typed by the files that she has deleted since" (
  deeds: List<Deed>,
) {
  var board = three_lessons(), most: Megabytes = 50
  for deed in deeds {
    if deed is :type_space(tens) { most = megabytes(tens) }
    if deed is :mark_deleted(at) and board.course.lessons[at].has_file() {
      most += board.course.lessons[at].size
    }

    carry_out(edit board, deed)
    expect board.free_space() <= most
  }
}

// A slow model of the free space, written from README.md. It has a line for each amount that has
// been taken or given back since she typed her figure.
data Ledger { typed: Megabytes, lines: List<Line> = [] }

// A line is closed once its lesson is no longer stored.
data Line { lesson: LessonId, taken: Megabytes, is_open: Bool = true }

fn Ledger.space(self) -> Megabytes { @typed - @lines.sum(it => it.taken) }

fn Ledger.note(edit self, deed: Deed, board: Board, lesson: Lesson, after: Lesson) {
  is_deleted = deed is :mark_deleted(_)
  was_fetched = board.trip.downloads.any(it => it.lesson == lesson.id)
  owed = @lines.filter(it => it.lesson == lesson.id and it.is_open).sum(it => it.taken)
  taken: Megabytes = match (lesson.has_file(), after.has_file()) {
    (false, false) => 0
    (false, true) => after.size
    (true, true) => max(after.size - lesson.size, -owed)
    (true, false) => if is_deleted { -lesson.size } else if was_fetched { -owed } else { 0 }
  }

  @lines.push(Line { lesson: lesson.id, taken })
  for edit line in @lines {
    if line.lesson == lesson.id and not after.has_file() { line.is_open = false }
  }
}

test "her free space is what a ledger of each amount taken and given back would say" (
  deeds: List<Deed>,
) {
  var board = three_lessons(), ledger = Ledger { typed: 50 }
  for deed in deeds {
    before = copy board
    carry_out(edit board, deed)
    if deed is :type_space(tens) { ledger = Ledger { typed: megabytes(tens) } }
    for lesson in before.course.lessons {
      if board.course.find(lesson.id) is some(after) { ledger.note(deed, before, lesson, after) }
    }

    expect board.space == ledger.space()
  }
}
