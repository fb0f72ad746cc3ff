import ./lesson { Status }
import ./samples { board_of, january, sample, titles }

fn listed(board: Board, today: Int = 10) -> Text { titles(download_list(board, january(today))) }

test "the tighter of the two limits decides, and a lesson may fill it exactly" {
  lessons = [sample("M1"), sample("M2", needs: [1]), sample("M3", needs: [2])]
  expect listed(board_of(lessons, data: 20)) == "M1 M2"
  expect listed(board_of(lessons, data: 19.99)) == "M1"
  expect listed(board_of(lessons, data: 20, space: 10)) == "M1"
  expect listed(board_of(lessons, space: 0)) == ""
  expect listed(board_of([])) == ""
}

test "what's stored only counts toward the days after the trip if it'll last until then" {
  board = board_of(
    [sample("M1", minutes: 120, status: :on_phone), sample("M2"), sample("M3"), sample("M4")],
    days: 2,
  )
  expect listed(board, today: 10) == ""
  expect listed(board, today: 9) == "M2"
  expect listed(board, today: 8) == "M2 M3"
  expect listed(board, today: 1) == "M2 M3"
}

test "fetching a long lesson out of turn doesn't drop the short one ahead of it" {
  var board = board_of([sample("M1", minutes: 20), sample("M2", minutes: 200)], days: 3)
  board.move(2, :on_phone)
  expect listed(board) == "M1"
}

test "a proposal that breaks the rules is cut down to one that doesn't" {
  board = board_of(
    [
      sample("M1"),
      sample("M2", needs: [1]),
      sample("E1", status: :on_phone),
      sample("E2", size: 11),
      sample("E3", needs: [3]),
    ],
    data: 20,
  )

  expect titles(admit(board, [], [2, 99, 3, 1, 1, 4, 5, 2])) == "M1 E3"
}

// The rest of this file compares the list with a slow model, on small boards of every shape.

type Small = Int where 0 <= it <= 7
type Subject = math | english | science
data Sketch { subject: Subject, size: Small, length: Small, needs: (Small, Small), status: Status? }
data Limits { data: Small, space: Small, days: Small }

// A lesson is wanted more often than not, and may need up to two of those before it.
fn board_from(sketches: [Sketch], limits: Limits) -> Board {
  lessons = sketches[..min(sketches.size, 8)].map(sketch => Lesson {
    title: "",
    subject: sketch.subject.name,
    size: Megabytes.units(100 * (sketch.size + 1)),
    minutes: 25 * (sketch.length + 1),
    needs: [sketch.needs.0, sketch.needs.1],
    status: sketch.status else :wanted,
  })

  (data, space) = (Megabytes.units(300 * limits.data), Megabytes.units(500 * limits.space))
  board_of(lessons, data: data, space: space, days: limits.days + 1)
}

// Plays out her week: she studies whatever she can, until there's nothing left.
fn minutes_studied(board: Board, downloads: [Lesson], avoided: Str = "") -> Int {
  var done = board.course.lessons.filter(it => it.status is :learned | :deleted).map(it => it.id)
  var minutes = 0
  for _ in board.course.lessons {
    for it in board.course.lessons {
      is_open = it.status is :on_phone | :studying or downloads.has(it)
      if is_open
          and it.subject != avoided
          and not done.has(it.id)
          and it.needs.all(id => done.has(id)) {
        done.push(it.id)
        minutes += it.minutes
      }
    }
  }

  minutes
}

fn worth(board: Board, downloads: [Lesson]) -> (Bool, Int, Int) {
  backup = Subject.all
      .map(subject => minutes_studied(board, downloads, avoided: subject.name))
      .min()
    else 0
  (backup > 0, min(minutes_studied(board, downloads), 60 * board.trip.days_apart), min(backup, 60))
}

fn best_worth(board: Board) -> (Bool, Int, Int) {
  var choices: List<List<Lesson>> = [[]]
  for lesson in board.course.lessons.filter(it => it.status == :wanted) {
    choices = choices + choices.map(choice => choice + [lesson])
  }

  affordable =
    choices.filter(choice => choice.sum(it => it.size) <= min(board.trip.allowance, board.space))
  affordable.map(choice => worth(board, choice)).max() else panic("she can always fetch nothing")
}

test "no choice of lessons is better than the list, which ends once it has enough" (
  sketches: List<Sketch>,
  limits: Limits,
) {
  board = board_from(sketches, limits)
  list = download_list(board, january(10))
  expect worth(board, list) == best_worth(board)
  expect list.all(lesson => study.usable(board.course, list).has(lesson))
  expect has_backup(board.course, list) == worth(board, list).0
  expect study.minutes_in(study.usable(board.course, list)) == minutes_studied(board, list)

  // A lesson can only be spare if it's ahead of one that's needed to fill the days.
  for lesson in reverse list {
    without = worth(board, list.filter(it => it != lesson))
    expect without < worth(board, list)
    if without.1 < worth(board, list).1 { break }
  }
}

test "the rest of the list stays put as she downloads it, in any order" (
  sketches: List<Sketch>,
  limits: Limits,
  picks: List<Small>,
  uses_spare_data: Bool,
) {
  var board = board_from(sketches, limits)
  board.uses_spare_data = uses_spare_data
  var left = download_list(board, january(10))
  for pick in picks {
    if left.is_empty() { break }
    board.move(left.remove(pick % left.size).id, :on_phone)
    expect download_list(board, january(10)) == left
    expect board.trip.data_used() <= board.trip.allowance and board.space >= 0
  }
}
