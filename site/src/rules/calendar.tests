import ./drawn { Limits, Sketch, board_from, drawn_board }
import ./model
import ./plan { Plan }
import ./samples { board_of, january, sample }

fn described(board: Board, today: Int) -> List<Text> {
  days = lay_out(board, Plan(board, january(today)).work, january(today))
  days.map(day => day.sittings.map(it => "{it.lesson.title}:{it.minutes}").join(" "))
}

test "a lesson runs over into the next day, and nothing that waits for the trip comes before it" {
  board = board_of(
    [
      sample("E1", minutes: 80, status: :on_phone),
      sample("M1", minutes: 30),
      sample("M2", minutes: 45, needs: [2], status: :on_phone),
    ],
    days: 3,
  )

  expect described(board, 7) == ["E1:60", "E1:20", "", "M1:30 M2:30", "M2:15", ""]
  expect described(board, 10) == ["E1:60", "E1:20 M1:30 M2:10", "M2:35"]
}

type Small = Int where 0 <= it <= 9

test "the gaps after the trip add up to the time that the plan says is missing" (
  lengths: List<(Small, Bool)>,
  wait: Small,
  days: Small,
) {
  lessons = lengths.map(
    ((length, is_stored)) => sample(
      "M",
      minutes: 17 * length + 1,
      status: if is_stored { :on_phone } else { :wanted },
    )
  )
  board = board_of(lessons, data: 50, days: days + 1)
  today = january(10 - wait)
  plan = Plan(board, today)
  expect lay_out(board, plan.work, today)[wait..].sum(day => 60 - day.minutes())
    == plan.minutes_short
}

test "the course at the trip has the minutes that the calendar leaves" {
  board = board_of([
    Lesson { ..sample("E1", minutes: 100, status: :studying), quarters_done: 1 },
    sample("M1"),
    sample("M2", needs: [2], status: :on_phone),
    sample("S1", status: :stuck),
    sample("E2", needs: [1], status: :on_phone),
  ])

  left =
    [9, 8, 1].map(day => course_at_trip(board, january(day)).lessons.map(it => it.minutes_left()))
  expect left == [[15, 60, 60, 60, 60], [0, 60, 60, 60, 15], [0, 60, 60, 60, 0]]
  expect course_at_trip(board, january(10)) == board.course
}

fn expect_same_days(board: Board, wait: Int) {
  today = january(10 - wait)
  plan = Plan(board, today)
  days = lay_out(board, plan.work, today)
  expect days.map(day => day.date)
    == List.filled_by(wait + board.trip.days_apart, n => january(10 - wait + n))

  var left = model.left_today(board)
  for offset, day in days {
    if offset == wait {
      expect Map.of(course_at_trip(board, today).lessons, it => (it.id, it.minutes_left())) == left
    }

    downloads = if offset < wait { plan.list[..0] } else { plan.list[..] }
    expect day.sittings.map(it => (it.lesson.id, it.minutes))
      == model.study_a_day(board, edit left, downloads)
  }
}

test "each day of the calendar, and what it leaves for the trip, are as a slow model has them" (
  sketches: List<Sketch>,
  limits: Limits,
  seed: u32,
) {
  for wait in 0..=4 {
    expect_same_days(board_from(sketches, limits), wait)
    expect_same_days(drawn_board(seed, 9), wait)
  }
}
