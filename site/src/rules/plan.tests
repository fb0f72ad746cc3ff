import ./lesson { StudyMinutes }
import ./samples { board_of, english_and_math, january, sample, titles }
import ./trip { Amount }

fn reasons(board: Board) -> List<Reason> {
  Plan(board, january(10)).left_out(board).map(left => left.reason)
}

test "a lesson that's left out has a reason" {
  lessons = [sample("M1"), sample("M2", size: 25), sample("M3", needs: [2])]
  waiting = Reason.waits_for([Lesson { ..lessons[1], id: 2 }])
  expect reasons(board_of(lessons, data: 30)) == [:data_short(5), waiting]
  expect reasons(board_of(lessons, data: 30, space: 20)) == [:space_short(15), waiting]
  expect reasons(board_of(lessons, days: 1)) == [:not_needed, waiting]
}

test "a ticked lesson keeps its place in the checklist" {
  var board = board_of([
    sample("M1"),
    sample("E1"),
    sample("M2", needs: [1]),
    sample("E2", status: :on_phone),
  ])
  board.move(3, :on_phone)
  steps = Plan(board, january(10)).checklist(board)
  expect titles(steps.map(step => step.lesson)) == "M1 E1 M2"
  expect steps.map(step => step.is_downloaded) == [false, false, true]
}

test "each subject's backup leaves out all that rests on that subject" {
  board = board_of([sample("M1"), sample("P1", needs: [1]), sample("E1", minutes: 20)])
  backups = Plan(board, january(10)).backups(board, january(10))
  expect backups.map(it => "{it.subject} {it.lesson?.title else ""} {it.minutes}")
    == ["M E1 20", "P M1 80", "E M1 120"]
}

test "deleting only helps when it's space that's short" {
  lessons = [sample("M1"), sample("M2"), sample("M3"), sample("E1", size: 15, status: :learned)]
  for (data, gain) in [(100, 60), (10, 0)] {
    board = board_of(lessons, data: Megabytes.units(100 * data), space: 10)
    plan = Plan(board, january(10))
    expect plan.minutes_short == 360 and plan.gain_from_deleting(board, january(10)) == gain
  }
}

test "a download that's moved back to wanted is in the checklist once, and isn't ticked" {
  var board = board_of([sample("M1")])
  board.move(1, :on_phone)
  board.move(1, :wanted)
  expect Plan(board, january(10)).checklist(board).map(step => step.is_downloaded) == [false]
}

fn two_subjects(greetings_minutes: StudyMinutes = 60, data: Amount = 100) -> Board {
  board_of(english_and_math(greetings_minutes: greetings_minutes), data: data, space: 100, days: 3)
}

// The list, and then where to turn from each subject. The trip is tomorrow, unless today is given.
fn advice(board: Board, today: Int = 9) -> List<Text> {
  plan = Plan(board, january(today))
  rows = plan.backups(board, january(today))
  [titles(plan.list)]
    + rows.map(it => "{it.subject}: {it.lesson?.title else "nothing"} {it.minutes}")
}

test "a lesson that's finished before the trip is no second subject, and what rests on it is" {
  expect advice(two_subjects())
    == ["Fractions Decimals Numbers", "English: Fractions 120", "Math: Numbers 60"]
}

test "on the trip's day, all that's on the phone counts" {
  expect advice(two_subjects(), today: 10)
    == ["Fractions Decimals", "English: Fractions 120", "Math: Greetings 60"]
}

test "a lesson that's partly done by the trip counts for the minutes that are left" {
  expect advice(two_subjects(greetings_minutes: 120))
    == ["Fractions Decimals", "English: Fractions 120", "Math: Greetings 60"]
  expect advice(two_subjects(greetings_minutes: 90))
    == ["Fractions Decimals Numbers", "English: Fractions 120", "Math: Greetings 90"]
}

test "a subject with nothing left after the trip has no row, and isn't offered" {
  var board = two_subjects()
  board.remove(5)
  expect advice(board) == ["Fractions Decimals Percentages", "Math: nothing 0"]
}

test "a second subject after the trip comes before filling the days" {
  board = two_subjects(data: 20)
  expect advice(board) == ["Fractions Numbers", "English: Fractions 60", "Math: Numbers 60"]
  expect Plan(board, january(9)).minutes_short == 60
}

test "two subjects that are ready to start today come before her own order" {
  var board = two_subjects(data: 10)
  board.place(5, 2)
  expect advice(board) == ["Fractions", "Math: nothing 0"]
}
