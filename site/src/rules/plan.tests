import random
import ./drawn { Limits, Sketch, board_from, drawn_board, with_marks }
import ./lesson { Stage, StudyMinutes }
import ./model
import ./samples { board_of, english_and_math, january, marking, sample, titles }
import ./trip { Amount }

fn reasons(board: Board) -> List<Reason> {
  Plan(board, january(10)).left_out(board).map(left => left.reason)
}

test "a lesson that's left out has a reason" {
  lessons = [sample("M1"), sample("M2", size: 25), sample("M3", needs: [2])]
  waiting = Reason.waits_for([Lesson { ..lessons[1], id: 2 }])
  expect reasons(board_of(lessons, data: 30)) == [:data_short(5), waiting]
  expect reasons(board_of(lessons, data: 30, space: 20)) == [:both_short(5, 15), waiting]
  expect reasons(board_of(lessons, space: 20)) == [:space_short(15), waiting]
  expect reasons(board_of(lessons, days: 1)) == [:not_needed, waiting]
}

test "a marked lesson that rests on a stuck one has to wait, however little room there is" {
  lessons = [sample("M1", status: :stuck), sample("M2", needs: [1]), sample("M3", needs: [2])]
  board = marking(board_of(lessons, data: each(5, 100)), "M3")
  expect reasons(board).last() == :waits_for([board.course.lessons[1]])
}

test "a marked lesson is counted beside what a ticked one above it keeps in the list" {
  lessons = [sample("M1"), sample("M2", needs: [1]), sample("E1", size: 15)]
  var board = marking(board_of(lessons, data: 20), "M2 E1")
  expect reasons(board) == [:data_short(15)]
  board.move(2, :on_phone)
  expect reasons(board) == [:data_short(15)]
}

test "a ticked lesson keeps its place in the checklist" {
  var board = board_of([
    sample("M1"),
    sample("E1"),
    sample("M2", needs: [1]),
    sample("E2", status: :on_phone),
  ])
  board.move(3, :on_phone)
  steps = Plan(board, january(10)).checklist(board)
  expect titles(steps.map(step => step.lesson)) == "M1 E1 M2"
  expect steps.map(step => step.is_downloaded) == [false, false, true]
}

test "a marked lesson's line stays early once it's ticked or begun, even before the trip's day" {
  var board = marking(board_of([sample("M1"), sample("E1"), sample("E2", needs: [2])]), "E2")
  today = january(each(9, 10))
  for (id, stage) in [(2, Stage.on_phone), (3, :on_phone), (3, :studying)] {
    board.move(id, stage)
    expect titles(Plan(board, today).checklist(board).map(step => step.lesson)) == "E1 E2 M1"
  }
}

test "each subject's backup leaves out all that rests on that subject" {
  board = board_of([sample("M1"), sample("P1", needs: [1]), sample("E1", minutes: 20)])
  backups = Plan(board, january(10)).backups(board, january(10))
  expect backups.map(it => "{it.subject} {it.lesson?.title else ""} {it.minutes}")
    == ["M E1 20", "P M1 80", "E M1 120"]
}

test "deleting only helps when it's space that's short" {
  lessons = [sample("M1"), sample("M2"), sample("M3"), sample("E1", size: 15, status: :learned)]
  for (data, gain) in [(100, 60), (10, 0)] {
    board = board_of(lessons, data: Megabytes.units(100 * data), space: 10)
    plan = Plan(board, january(10))
    expect plan.minutes_short == 360 and plan.gain_from_deleting(board, january(10)) == gain
  }
}

test "a download that's moved back to wanted is in the checklist once, and isn't ticked" {
  var board = board_of([sample("M1")])
  board.move(1, :on_phone)
  board.move(1, :wanted)
  expect Plan(board, january(10)).checklist(board).map(step => step.is_downloaded) == [false]
}

fn two_subjects(greetings_minutes: StudyMinutes = 60, data: Amount = 100) -> Board {
  board_of(english_and_math(greetings_minutes: greetings_minutes), data: data, space: 100, days: 3)
}

// The list, and then where to turn from each subject. The trip is tomorrow, unless today is given.
fn advice(board: Board, today: Int = 9) -> List<Text> {
  plan = Plan(board, january(today))
  rows = plan.backups(board, january(today))
  [titles(plan.list)]
    + rows.map(it => "{it.subject}: {it.lesson?.title else "nothing"} {it.minutes}")
}

test "a lesson that's finished before the trip is no second subject, and what rests on it is" {
  expect advice(two_subjects())
    == ["Fractions Decimals Numbers", "English: Fractions 120", "Math: Numbers 60"]
}

test "on the trip's day, all that's on the phone counts" {
  expect advice(two_subjects(), today: 10)
    == ["Fractions Decimals", "English: Fractions 120", "Math: Greetings 60"]
}

test "a lesson that's partly done by the trip counts for the minutes that are left" {
  expect advice(two_subjects(greetings_minutes: 120))
    == ["Fractions Decimals", "English: Fractions 120", "Math: Greetings 60"]
  expect advice(two_subjects(greetings_minutes: 90))
    == ["Fractions Decimals Numbers", "English: Fractions 120", "Math: Greetings 90"]
}

test "a subject with nothing left after the trip has no row, and isn't offered" {
  var board = two_subjects()
  board.remove(5)
  expect advice(board) == ["Fractions Decimals Percentages", "Math: nothing 0"]
}

test "a second subject after the trip comes before filling the days" {
  board = two_subjects(data: 20)
  expect advice(board) == ["Fractions Numbers", "English: Fractions 60", "Math: Numbers 60"]
  expect Plan(board, january(9)).minutes_short == 60
}

test "two subjects that are ready to start today come before her own order" {
  var board = two_subjects(data: 10)
  board.place(5, 2)
  expect advice(board) == ["Fractions", "Math: nothing 0"]
}

// The lessons that one which is left out is counted beside, and those of them that it names.
fn counted_with(board: Board, plan: Plan, lesson: Lesson) -> (List<Lesson>, List<Lesson>) {
  if not lesson.is_must_get { return (plan.list, []) }
  lessons = board.course.lessons
  ahead = lessons[..lessons.find(lesson) else 0].filter(
    it => it.is_must_get and plan.before_ticks.has(it.id)
  )
  wanted = lessons.filter(it => it.status == :wanted)
  brings = wanted.filter(it => model.rests_on(board, lesson, it))
  beside = wanted.filter(
    it => brings.has(it) or ahead.any(mark => mark == it or model.rests_on(board, mark, it))
  )

  (beside, brings)
}

fn expect_true_reasons(board: Board, wait: Int) {
  plan = Plan(board, january(10 - wait))
  left_out = plan.left_out(board)
  wanted = board.course.lessons.filter(it => it.status == :wanted)
  expect (plan.list + left_out.map(it => it.lesson)).sorted_by(it => it.id)
    == wanted.sorted_by(it => it.id)

  now = model.left_today(board)
  data = board.trip.allowance - board.trip.downloads.sum(it => it.size)
  space = max(0, board.space)
  for left in left_out {
    (beside, brings) = counted_with(board, plan, left.lesson)
    with_it = beside + [left.lesson]
    size = with_it.sum(it => it.size)
    is_useful =
      model.minutes_studied(board, now, with_it) > model.minutes_studied(board, now, beside)
    expect is_useful == (left.reason is not :waits_for(_))
    expect left.brings == if is_useful { brings } else { [] }
    match left.reason {
      :waits_for(needs) => expect needs.all(it => left.lesson.needs.has(it.id) and now[it.id] > 0)
      :data_short(more) => expect more > 0 and more == size - data and size <= space
      :space_short(more) => expect more > 0 and more == size - space and size <= data
      :both_short(more_data, more_space) => expect min(more_data, more_space) > 0
        and (more_data, more_space) == (size - data, size - space)
      :not_needed => expect size <= min(data, space) and plan.minutes_short == 0
    }
  }
}

test "each wanted lesson is in the list, or is left out for a reason that's true" (
  sketches: List<Sketch>,
  limits: Limits,
  seed: u32,
) {
  for wait in [0, 2] {
    expect_true_reasons(board_from(sketches, limits), wait)
    expect_true_reasons(drawn_board(seed, 30), wait)
  }
}

test "a marked lesson is left out for a true reason too, and never because she has enough" (
  seed: u32,
) {
  board = with_marks(drawn_board(seed, 30), seed, most: 10)
  for wait in [0, 2] {
    expect_true_reasons(board, wait)
    left_out = Plan(board, january(10 - wait)).left_out(board)
    expect not left_out.any(it => it.lesson.is_must_get and it.reason == :not_needed)
  }
}

test "a lesson that's left out because she has enough is listed once she marks it" (seed: u32) {
  (board, today) = (with_marks(drawn_board(seed, 12), seed), january(10 - Int(seed) % 3))
  for left in Plan(board, today).left_out(board).filter(it => it.reason == :not_needed) {
    var marked = copy board
    marked.set_must_get(left.lesson.id, true)
    expect Plan(marked, today).has(left.lesson.id)
  }
}

fn with_more(take board: Board, data: Megabytes, space: Megabytes) -> Board {
  board.trip.allowance += data
  board.set_free_space(board.free_space() + space)
  board
}

fn expect_to_get_it(board: Board, today: time.Date, left: LeftOut, left_out: [LeftOut]) {
  lesson = left.lesson
  earlier = board.course.lessons.filter(it => model.rests_on(board, lesson, it))
  expect (left.reason is :waits_for(_)) == earlier.any(it => it.status == :stuck)
  (data, space): (Megabytes, Megabytes) = match left.reason {
    :data_short(data) => (data, 0)
    :space_short(space) => (0, space)
    :both_short(data, space) => (data, space)
    else => return
  }

  // Only a marked lesson above it, which was left out too, can change what it has to fit beside.
  above = left_out[..left_out.find(left) else 0].filter(it => it.lesson.is_must_get)
  for (data_less, space_less) in [(Megabytes.units(0), Megabytes.units(0)), (0.01, 0), (0, 0.01)] {
    if data_less > data or space_less > space { continue }
    list = Plan(with_more(board, data - data_less, space - space_less), today).list
    expect list.has(lesson) == (data_less + space_less == 0) or above.any(it => list.has(it.lesson))

    // Once she has ticked some, less may do by changing the list that those were ticked in.
    if not board.trip.downloads.is_empty() { break }
  }
}

test "what a marked lesson is said to take gets it listed, and no less would" (
  sketches: List<Sketch>,
  limits: Limits,
  seed: u32,
) {
  set_time_limit(120s)
  var rng = random.new(seed)
  for drawn in [board_from(sketches, limits), drawn_board(seed, 12)] {
    var board = with_marks(drawn, seed, most: 6)
    today = january(10 - 2 * rng.below(2))
    for _ in 0..3 {
      plan = Plan(board, today)
      left_out = plan.left_out(board)
      for left in left_out.filter(it => it.lesson.is_must_get) {
        expect_to_get_it(board, today, left, left_out)
      }

      if plan.list.is_empty() { break }
      board.move(plan.list[rng.below(plan.list.size)].id, :on_phone)
    }
  }
}

test "the ticked lines are this trip's downloads that she still has, in the list's order" (
  sketches: List<Sketch>,
  limits: Limits,
) {
  board = board_from(sketches, limits)
  plan = Plan(board, january(10))
  fetched = board.trip.downloads.map(it => it.lesson)
  lines = model.in_order(board.course.lessons)
    .filter(it => plan.list.has(it) or (fetched.has(it.id) and it.status is not :wanted | :deleted))
  expect plan.checklist(board)
    == lines.map(it => Step { lesson: it, is_downloaded: it.status != :wanted })
}

fn expect_true_backups(board: Board, wait: Int) {
  later = model.left_after(board, wait)
  plan = Plan(board, january(10 - wait))
  backups = plan.backups(board, january(10 - wait))
  with_work = plan.work.filter(it => later[it.id] > 0).map(it => it.subject)
  expect backups.map(it => it.subject) == board.course.subjects().filter(it => with_work.has(it))
  for backup in backups {
    expect backup.minutes == model.minutes_studied(board, later, plan.list, avoided: backup.subject)
    expect (backup.lesson is none) == (backup.minutes == 0)
    if backup.lesson is some(lesson) {
      expect model.is_open(lesson, plan.list) and model.is_ready(lesson, later)
      expect lesson.subject != backup.subject and backup.missed is none
    } else {
      would_do = board.course.lessons.filter(
        it => it.status == :wanted and it.subject != backup.subject and model.is_ready(it, later)
      )

      smallest = would_do.first_where(it => would_do.all(other => it.size <= other.size))
      expect backup.missed?.lesson == smallest
      expect backup.missed == plan.left_out(board).first_where(it => it.lesson == smallest)
      expect backup.missed?.reason is not some(:waits_for(_) | :not_needed)
    }
  }
}

test "what she's told to turn to is just the work that the calendar leaves for after the trip" (
  sketches: List<Sketch>,
  limits: Limits,
  seed: u32,
) {
  for wait in 0..=4 {
    expect_true_backups(board_from(sketches, limits), wait)
    expect_true_backups(drawn_board(seed, 6), wait)
    expect_true_backups(with_marks(drawn_board(seed, 6), seed), wait)
  }
}
