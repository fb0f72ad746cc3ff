import random
import ./drawn { Limits, Sketch, Small, Subject, board_from, drawn_board, with_marks, years_board }
import ./in_town { Shown }
import ./lesson { Lesson, LessonId }
import ./model {
  Left, for_marks, has_two_ready, in_order, is_open, is_ready, left_after, minutes_studied,
}
import ./moving
import ./plan { Plan }
import ./samples { board_of, january, list_for, listed, sample }
import ./starters { has_two_starters }
import ./study

test "the tighter of the two limits decides, and a lesson may fill it exactly" {
  lessons = [sample("M1"), sample("M2", needs: [1]), sample("M3", needs: [2])]
  expect listed(board_of(lessons, data: 20)) == "M1 M2"
  expect listed(board_of(lessons, data: 19.99)) == "M1"
  expect listed(board_of(lessons, data: 20, space: 10)) == "M1"
  expect listed(board_of(lessons, space: 0)) == ""
  expect listed(board_of([])) == ""
}

test "a lesson that she listed as stored by mistake leaves no space when it's moved to Wanted" {
  var board = board_of([sample("M1", size: 15)], space: 10)
  board.add(sample("E1", size: 30, status: :on_phone))
  board.move(2, :wanted)
  expect listed(board) == "" and board.free_space() == 10
}

test "a lesson that she skipped isn't first for the sake of one that she has learned" {
  var board = board_of(
    [sample("M1"), sample("M2", needs: [1], status: :deleted), sample("M3"), sample("M4")],
    data: 10,
  )
  board.place(1, none)
  expect listed(board) == "M3"
  board.trip.allowance = 30
  expect listed(board) == "M3 M4 M1"
}

test "what's stored only counts toward the days after the trip if it'll last until then" {
  board = board_of(
    [sample("M1", minutes: 120, status: :on_phone), sample("M2"), sample("M3"), sample("M4")],
    days: 2,
  )
  expect listed(board, today: 10) == ""
  expect listed(board, today: 9) == "M2"
  expect listed(board, today: 8) == "M2 M3"
  expect listed(board, today: 1) == "M2 M3"
}

test "fetching a long lesson out of turn doesn't drop the short one ahead of it" {
  var board = board_of([sample("M1", minutes: 20), sample("M2", minutes: 200)], days: 3)
  board.move(2, :on_phone)
  expect listed(board) == "M1"
}

test "nor does fetching it the day before the trip, when the list is chosen again" {
  var board = board_of([sample("M1", minutes: 20), sample("M2", minutes: 260)], days: 3)
  board.move(2, :on_phone)
  expect listed(board, today: 9) == "M1"
}

test "two subjects today come before two after the trip, unless today's can't be afforded" {
  lessons = [
    sample("E1", status: :on_phone),
    sample("E2", size: 4, needs: [1]),
    sample("S1", size: 4, needs: [1]),
    sample("M1"),
  ]

  expect listed(board_of(lessons, data: 14), today: 9) == "E2 M1"
  expect listed(board_of(lessons, data: 13), today: 9) == "M1"
  expect listed(board_of(lessons, data: 9), today: 9) == "E2 S1"
}

test "a board that's too large to search gets two subjects from the only pair that gives both" {
  chain = List.filled_by(200, n => sample("M{n}", size: 1, needs: [n + 1]))
  lessons = [sample("E1", status: :on_phone)]
    + chain
    + [sample("M", size: 39.5), sample("E2", size: 40, needs: [1]), sample("S1", size: 39.6)]

  expect listed(board_of(lessons, data: 40.6), today: 9) == "M0 S1"
}

// The rest of this file compares the list with a slow model, on boards of every shape.

// What makes a list best, in order. All but the first two are about the days after the trip.
data Worth {
  gets_marked: List<Bool>,
  has_two_today: Bool,
  has_backup: Bool,
  minutes: Int,
  backup_minutes: Int,
}

Worth is Ordered

fn worth(board: Board, now: Left, later: Left, downloads: [Lesson]) -> Worth {
  backup = Subject.all
      .map(subject => minutes_studied(board, later, downloads, avoided: subject.name))
      .min()
    else 0
  marked = board.course.lessons.filter(it => it.is_must_get and it.status == :wanted)
  Worth {
    gets_marked: marked.map(it => is_usable(board, now, downloads, it)),
    has_two_today: has_two_ready(board, now, downloads),
    has_backup: backup > 0,
    minutes: min(
      minutes_studied(board, later, downloads),
      board.daily_minutes * board.trip.days_apart,
    ),
    backup_minutes: min(backup, board.daily_minutes),
  }
}

// Every way to choose up to `most` of these lessons that she can afford.
fn choices(board: Board, lessons: [Lesson], most: Int) -> List<List<Lesson>> {
  var all: List<List<Lesson>> = [[]]
  for lesson in lessons.filter(it => it.status == :wanted) {
    all = all + all.filter(choice => choice.size < most).map(choice => choice + [lesson])
  }

  limit = min(board.trip.allowance - board.trip.downloads.sum(it => it.size), board.space)
  all.filter(choice => choice.is_empty() or choice.sum(it => it.size) <= limit)
}

// Whether a lesson is one of these downloads, and she could get through it.
fn is_usable(board: Board, now: Left, downloads: [Lesson], lesson: Lesson) -> Bool {
  minutes_studied(board, now, downloads.filter(it => it != lesson))
    < minutes_studied(board, now, downloads)
}

fn is_all_usable(board: Board, now: Left, downloads: [Lesson]) -> Bool {
  downloads.all(lesson => is_usable(board, now, downloads, lesson))
}

fn expect_best_list(board: Board, wait: Int) {
  (now, later) = (left_after(board, 0), left_after(board, wait))
  list = list_for(board, today: 10 - wait)
  reached = worth(board, now, later, list)
  order = in_order(board.course.lessons)
  every_choice = choices(board, order, order.size)
  expect reached == every_choice.map(choice => worth(board, now, later, choice)).max()
  expect is_all_usable(board, now, list)
  expect has_two_starters(board.course, list) == reached.has_two_today
  expect study.minutes_in(study.usable(board.course, list)) == minutes_studied(board, now, list)

  // Of the choices that are as good, it follows the one that favors the front of her order.
  as_good = every_choice.filter(
    choice => worth(board, now, later, choice) == reached and is_all_usable(board, now, choice)
  )
  favorite = as_good.max_by(choice => order.map(it => choice.has(it))) else []
  head = for_marks(board, favorite)
  expect list
    == head + favorite.filter(it => not head.has(it) and (board.uses_spare_data or list.has(it)))
  if not board.uses_spare_data { expect_nothing_spare(board, now, later, list) }
}

// A lesson can only be spare if it's ahead of one that's needed to fill the days, which may be one
// that she has already fetched on this trip, but not one that's there for a mark.
fn expect_nothing_spare(board: Board, now: Left, later: Left, list: [Lesson]) {
  reached = worth(board, now, later, list)
  chosen = list.filter(it => not for_marks(board, list).has(it))
  for lesson in reverse in_order(board.course.lessons) {
    if not chosen.has(lesson) and not board.trip.has_downloaded(lesson.id) { continue }
    var unfetched = copy board
    unfetched.move(lesson.id, :wanted)
    without = worth(unfetched, now, later, list.filter(it => it != lesson))
    if list.has(lesson) { expect without < reached }
    if without.minutes < reached.minutes { break }
  }
}

test "no choice of lessons is better than the list, which ends once it has enough" (
  sketches: List<Sketch>,
  limits: Limits,
) {
  for wait in 0..=4 { expect_best_list(board_from(sketches, limits), wait) }
}

test "the list is the best one too when she'll use up a subject before the trip" (seed: u32) {
  for wait in 0..=4 { expect_best_list(drawn_board(seed, 6), wait) }
}

test "with marks, no choice gets an earlier marked lesson, or gets the same ones and is better" (
  sketches: List<Sketch>,
  limits: Limits,
  seed: u32,
) {
  set_time_limit(120s)
  for wait in [0, 1, 3] {
    expect_best_list(with_marks(board_from(sketches, limits), seed), wait)
    expect_best_list(with_marks(drawn_board(seed, 6), seed), wait)
  }
}

test "a mark on a lesson that's on her phone has no say in a list that's chosen afresh" (
  seed: u32,
) {
  var plain = drawn_board(seed, 12)
  var marked = with_marks(plain, seed)
  for lesson in marked.course.lessons.filter(it => it.is_must_get) {
    plain.move(lesson.id, :on_phone, is_extra: true)
    marked.move(lesson.id, :on_phone, is_extra: true)
  }

  for today in [8, 10] {
    expect list_for(marked, today: today) == list_for(plain, today: today)
  }
}

test "a lesson that she has learned has no say in the list, by its place or by what it needed" (
  sketches: List<Sketch>,
  limits: Limits,
) {
  var board = board_from(sketches, limits)
  board.trip.downloads.clear()
  var other = copy board
  for lesson in board.course.lessons.filter(it => it.is_learned()) {
    other.revise(Lesson { ..lesson, needs: [] })
    other.place(lesson.id, none)
  }

  for today in [8, 10] {
    expect list_for(other, today: today) == list_for(board, today: today)
  }
}

// The search is cut short on these boards. Two downloads are the most that two subjects can take.
test "on a term's board, she has two subjects today and after the trip, if she can afford to" (
  seed: u32,
) {
  set_time_limit(120s)
  (board, wait) = (drawn_board(seed, 60), 1 + Int(seed) % 4)
  (now, later) = (left_after(board, 0), left_after(board, wait))
  list = list_for(board, today: 10 - wait)
  pairs = choices(board, board.course.lessons.filter(it => is_ready(it, later)), 2)
  expect (has_two_ready(board, now, list), has_two_ready(board, later, list))
    == pairs.map(it => (has_two_ready(board, now, it), has_two_ready(board, later, it))).max()
}

fn expect_true_backups(board: Board, wait: Int) {
  later = left_after(board, wait)
  plan = Plan(board, january(10 - wait))
  backups = plan.backups(board, january(10 - wait))
  with_work = plan.work.filter(it => later[it.id] > 0).map(it => it.subject)
  expect backups.map(it => it.subject) == board.course.subjects().filter(it => with_work.has(it))
  for backup in backups {
    expect backup.minutes == minutes_studied(board, later, plan.list, avoided: backup.subject)
    expect (backup.lesson is none) == (backup.minutes == 0)
    if backup.lesson is some(lesson) {
      expect is_open(lesson, plan.list) and is_ready(lesson, later)
      expect lesson.subject != backup.subject and backup.missed is none
    } else {
      would_do = board.course.lessons.filter(
        it => it.status == :wanted and it.subject != backup.subject and is_ready(it, later)
      )

      smallest = would_do.first_where(it => would_do.all(other => it.size <= other.size))
      expect backup.missed?.lesson == smallest
      expect backup.missed == plan.left_out(board).first_where(it => it.lesson == smallest)
      expect backup.missed?.reason is not some(:waits_for(_) | :not_needed)
    }
  }
}

test "what she's told to turn to is just the work that the calendar leaves for after the trip" (
  sketches: List<Sketch>,
  limits: Limits,
  seed: u32,
) {
  for wait in 0..=4 {
    expect_true_backups(board_from(sketches, limits), wait)
    expect_true_backups(drawn_board(seed, 6), wait)
    expect_true_backups(with_marks(drawn_board(seed, 6), seed), wait)
  }
}

test "the rest of the list stays put as she downloads it, in any order" (
  sketches: List<Sketch>,
  limits: Limits,
  picks: List<Small>,
) {
  var board = board_from(sketches, limits)
  var left = list_for(board)
  for pick in picks {
    if left.is_empty() { break }
    board.move(left.remove(pick % left.size).id, :on_phone)
    expect list_for(board) == left
    expect board.trip.data_used() <= board.trip.allowance and board.space >= 0
  }
}

fn checklist_ids(board: Board) -> List<LessonId> {
  Plan(board, january(10)).checklist(board).map(step => step.lesson.id)
}

// Ticks off the whole list in a drawn order, and now and then takes an earlier tick back.
fn expect_to_stay_put(take board: Board, seed: Int) {
  (list, lines) = (list_for(board), checklist_ids(board))
  var rng = random.new(seed), left = copy list
  while not left.is_empty() {
    pick = list[rng.below(list.size)]
    if not left.has(pick) and rng.below(4) == 0 {
      board.cancel_download(pick.id)
      left = list.filter(it => it == pick or left.has(it))
    } else {
      board.move(left.remove(rng.below(left.size)).id, :on_phone)
    }

    expect list_for(board) == left
    expect checklist_ids(board) == lines
  }
}

test "a year's list stays put as she ticks and unticks it" {
  set_time_limit(120s)
  for seed in 0..20 { expect_to_stay_put(years_board(seed), seed) }
}

test "a year's list stays put too once she has fetched other lessons, or changed a limit" (
  seed: u32,
) {
  set_time_limit(120s)
  var board = years_board(seed), rng = random.new(seed)
  for _ in 0..rng.below(3) {
    board.move(list_for(board)[0].id, :on_phone)
    match rng.below(3) {
      0 => board.move(1 + rng.below(72), :on_phone, is_extra: rng.below(2) == 0)
      1 => board.daily_minutes = 60 + rng.below(120)
      else => board.uses_spare_data = true
    }
  }

  expect_to_stay_put(board, seed)
}

test "a list with marks stays put as she ticks and unticks it, and so do its lines" (seed: u32) {
  set_time_limit(120s)
  expect_to_stay_put(with_marks(drawn_board(seed, 12), seed, most: 6), seed)
  expect_to_stay_put(with_marks(years_board(seed), seed, most: 6), seed)
}

test "it does so too once she has fetched a marked lesson ahead of what it rests on" (seed: u32) {
  var board = with_marks(drawn_board(seed, 12), seed, most: 6)
  marked = board.course.lessons.last_where(it => it.is_must_get) else return
  list = list_for(board).map(it => it.id)
  moving.press(edit board, marked.id, :studying, Shown { list, today: january(10) })
  expect_to_stay_put(board, seed)
}

test "a year's list stays put if her phone shows the free space that she's told after a tick" {
  for seed in 0..5 {
    var board = years_board(seed)
    list = list_for(board)
    for at, lesson in list[..4] {
      board.move(lesson.id, :on_phone)
      board.set_free_space(board.free_space())
      expect list_for(board) == list[at + 1..]
    }
  }
}

test "marking the downloads that weren't in the list doesn't change any list" (seed: u32) {
  var plain = years_board(seed), rng = random.new(seed)
  var marked = copy plain
  for _ in 0..4 {
    list = list_for(plain)
    id = if rng.below(2) == 0 { list[0].id } else { 1 + rng.below(72) }
    plain.move(id, :on_phone)
    marked.move(id, :on_phone, is_extra: not list.any(it => it.id == id))
    expect list_for(marked) == list_for(plain)
  }
}

// The most work that the budget can buy in these subjects, on a year's board. For each whole number
// of megabytes, it tries every length of every subject's chain.
fn most_minutes(board: Board, later: Left, subjects: [Text]) -> Int {
  budget = max(0, board.trip.allowance.units - board.trip.downloads.sum(it => it.size.units)) / 100
  var most = List.filled(budget + 1, 0)
  for subject in subjects {
    without = copy most
    var cost = 0, minutes = 0
    for lesson in board.course.lessons.filter(it => it.subject == subject) {
      if lesson.status == :wanted { cost += lesson.size.units / 100 }
      minutes += later[lesson.id]
      for spent in cost..=budget {
        most[spent] = max(most[spent], without[spent - cost] + minutes)
      }
    }
  }

  min(most[budget], board.daily_minutes * board.trip.days_apart)
}

fn expect_fullest_list(board: Board, wait: Int) {
  (now, later) = (left_after(board, 0), left_after(board, wait))
  list = list_for(board, today: 10 - wait)
  (minutes, needed) =
    (minutes_studied(board, later, list), board.daily_minutes * board.trip.days_apart)
  expect Plan(board, january(10 - wait)).minutes_short == max(0, needed - minutes)
  expect is_all_usable(board, now, list) and minutes < needed + 2 * board.daily_minutes

  // Two subjects come first, so she may get less than one subject alone would give.
  subjects = board.course.subjects()
  most = most_minutes(board, later, subjects)
  if subjects.all(it => most_minutes(board, later, [it]) < most) {
    expect min(minutes, needed) == most
  }
}

test "a year's list has as much work as any choice could, until the days are full" {
  set_time_limit(120s)
  for seed in 0..300 { expect_fullest_list(years_board(seed), 0) }
}

test "a year's list is as full when she has lessons stored, and the trip is some days off" (
  seed: u32,
) {
  var board = years_board(seed), rng = random.new(seed)
  for lesson in board.course.lessons.filter(it => it.needs.is_empty()) {
    for id in lesson.id..lesson.id + rng.below(3) { board.move(id, :on_phone) }
  }

  board.trip.downloads.clear()
  expect_fullest_list(board, rng.below(5))
}

test "a year's list is as full when each lesson also names its subject's first" {
  set_time_limit(120s)
  for seed in 0..40 {
    var board = years_board(seed)
    for lesson in copy board.course.lessons {
      first = board.course.lessons.first_where(it => it.subject == lesson.subject)?.id else 0
      if lesson.id > first + 1 {
        board.revise(Lesson { ..lesson, needs: [first] + lesson.needs })
      }
    }

    expect_fullest_list(board, 0)
  }
}
