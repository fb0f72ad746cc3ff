import random
import ./drawn { Limits, Sketch, board_from, drawn_board, with_marks, years_board }
import ./lesson { Lesson }
import ./model {
  Left, choices, for_marks, has_two_ready, in_order, is_all_usable, is_ready, left_after,
  minutes_studied, most_minutes, worth,
}
import ./plan { Plan }
import ./samples { board_of, january, list_for, listed, sample }
import ./starters { has_two_starters }
import ./study

test "the tighter of the two limits decides, and a lesson may fill it exactly" {
  lessons = [sample("M1"), sample("M2", needs: [1]), sample("M3", needs: [2])]
  expect listed(board_of(lessons, data: 20)) == "M1 M2"
  expect listed(board_of(lessons, data: 19.99)) == "M1"
  expect listed(board_of(lessons, data: 20, space: 10)) == "M1"
  expect listed(board_of(lessons, space: 0)) == ""
  expect listed(board_of([])) == ""
}

test "a lesson that she listed as stored by mistake leaves no space when it's moved to Wanted" {
  var board = board_of([sample("M1", size: 15)], space: 10)
  board.add(sample("E1", size: 30, status: :on_phone))
  board.move(2, :wanted)
  expect listed(board) == "" and board.free_space() == 10
}

test "a lesson that she skipped isn't first for the sake of one that she has learned" {
  var board = board_of(
    [sample("M1"), sample("M2", needs: [1], status: :deleted), sample("M3"), sample("M4")],
    data: 10,
  )
  board.place(1, none)
  expect listed(board) == "M3"
  board.trip.allowance = 30
  expect listed(board) == "M3 M4 M1"
}

test "what's stored only counts toward the days after the trip if it'll last until then" {
  board = board_of(
    [sample("M1", minutes: 120, status: :on_phone), sample("M2"), sample("M3"), sample("M4")],
    days: 2,
  )
  expect listed(board, today: 10) == ""
  expect listed(board, today: 9) == "M2"
  expect listed(board, today: 8) == "M2 M3"
  expect listed(board, today: 1) == "M2 M3"
}

test "fetching a long lesson out of turn doesn't drop the short one ahead of it" {
  var board = board_of([sample("M1", minutes: 20), sample("M2", minutes: 200)], days: 3)
  board.move(2, :on_phone)
  expect listed(board) == "M1"
}

test "nor does fetching it the day before the trip, when the list is chosen again" {
  var board = board_of([sample("M1", minutes: 20), sample("M2", minutes: 260)], days: 3)
  board.move(2, :on_phone)
  expect listed(board, today: 9) == "M1"
}

test "two subjects today come before two after the trip, unless today's can't be afforded" {
  lessons = [
    sample("E1", status: :on_phone),
    sample("E2", size: 4, needs: [1]),
    sample("S1", size: 4, needs: [1]),
    sample("M1"),
  ]

  expect listed(board_of(lessons, data: 14), today: 9) == "E2 M1"
  expect listed(board_of(lessons, data: 13), today: 9) == "M1"
  expect listed(board_of(lessons, data: 9), today: 9) == "E2 S1"
}

test "a board that's too large to search gets two subjects from the only pair that gives both" {
  chain = List.filled_by(200, n => sample("M{n}", size: 1, needs: [n + 1]))
  lessons = [sample("E1", status: :on_phone)]
    + chain
    + [sample("M", size: 39.5), sample("E2", size: 40, needs: [1]), sample("S1", size: 39.6)]

  expect listed(board_of(lessons, data: 40.6), today: 9) == "M0 S1"
}

// The rest of this file compares the list with the slow model in model.tests.

fn expect_best_list(board: Board, wait: Int) {
  (now, later) = (left_after(board, 0), left_after(board, wait))
  list = list_for(board, today: 10 - wait)
  reached = worth(board, now, later, list)
  order = in_order(board.course.lessons)
  every_choice = choices(board, order, order.size)
  expect reached == every_choice.map(choice => worth(board, now, later, choice)).max()
  expect is_all_usable(board, now, list)
  expect has_two_starters(board.course, list) == reached.has_two_today
  expect study.minutes_in(study.usable(board.course, list)) == minutes_studied(board, now, list)

  // Of the choices that are as good, it follows the one that favors the front of her order.
  as_good = every_choice.filter(
    choice => worth(board, now, later, choice) == reached and is_all_usable(board, now, choice)
  )
  favorite = as_good.max_by(choice => order.map(it => choice.has(it))) else []
  head = for_marks(board, favorite)
  expect list
    == head + favorite.filter(it => not head.has(it) and (board.uses_spare_data or list.has(it)))
  if not board.uses_spare_data { expect_nothing_spare(board, now, later, list) }
}

// A lesson can only be spare if it's ahead of one that's needed to fill the days, which may be one
// that she has already fetched on this trip, but not one that's there for a mark.
fn expect_nothing_spare(board: Board, now: Left, later: Left, list: [Lesson]) {
  reached = worth(board, now, later, list)
  chosen = list.filter(it => not for_marks(board, list).has(it))
  for lesson in reverse in_order(board.course.lessons) {
    if not chosen.has(lesson) and not board.trip.has_downloaded(lesson.id) { continue }
    var unfetched = copy board
    unfetched.move(lesson.id, :wanted)
    without = worth(unfetched, now, later, list.filter(it => it != lesson))
    if list.has(lesson) { expect without < reached }
    if without.minutes < reached.minutes { break }
  }
}

test "no choice of lessons is better than the list, which ends once it has enough" (
  sketches: List<Sketch>,
  limits: Limits,
) {
  for wait in 0..=4 { expect_best_list(board_from(sketches, limits), wait) }
}

test "the list is the best one too when she'll use up a subject before the trip" (seed: u32) {
  for wait in 0..=4 { expect_best_list(drawn_board(seed, 6), wait) }
}

test "with marks, no choice gets an earlier marked lesson, or gets the same ones and is better" (
  sketches: List<Sketch>,
  limits: Limits,
  seed: u32,
) {
  set_time_limit(120s)
  for wait in [0, 1, 3] {
    expect_best_list(with_marks(board_from(sketches, limits), seed), wait)
    expect_best_list(with_marks(drawn_board(seed, 6), seed), wait)
  }
}

test "a mark on a lesson that's on her phone has no say in a list that's chosen afresh" (
  seed: u32,
) {
  var plain = drawn_board(seed, 12)
  var marked = with_marks(plain, seed)
  for lesson in marked.course.lessons.filter(it => it.is_must_get) {
    plain.move(lesson.id, :on_phone, is_extra: true)
    marked.move(lesson.id, :on_phone, is_extra: true)
  }

  for today in [8, 10] {
    expect list_for(marked, today: today) == list_for(plain, today: today)
  }
}

test "a lesson that she has learned has no say in the list, by its place or by what it needed" (
  sketches: List<Sketch>,
  limits: Limits,
) {
  var board = board_from(sketches, limits)
  board.trip.downloads.clear()
  var other = copy board
  for lesson in board.course.lessons.filter(it => it.is_learned()) {
    other.revise(Lesson { ..lesson, needs: [] })
    other.place(lesson.id, none)
  }

  for today in [8, 10] {
    expect list_for(other, today: today) == list_for(board, today: today)
  }
}

// The search is cut short on these boards. Two downloads are the most that two subjects can take.
test "on a term's board, she has two subjects today and after the trip, if she can afford to" (
  seed: u32,
) {
  set_time_limit(120s)
  (board, wait) = (drawn_board(seed, 60), 1 + Int(seed) % 4)
  (now, later) = (left_after(board, 0), left_after(board, wait))
  list = list_for(board, today: 10 - wait)
  pairs = choices(board, board.course.lessons.filter(it => is_ready(it, later)), 2)
  expect (has_two_ready(board, now, list), has_two_ready(board, later, list))
    == pairs.map(it => (has_two_ready(board, now, it), has_two_ready(board, later, it))).max()
}

fn expect_fullest_list(board: Board, wait: Int) {
  (now, later) = (left_after(board, 0), left_after(board, wait))
  list = list_for(board, today: 10 - wait)
  (minutes, needed) =
    (minutes_studied(board, later, list), board.daily_minutes * board.trip.days_apart)
  expect Plan(board, january(10 - wait)).minutes_short == max(0, needed - minutes)
  expect is_all_usable(board, now, list) and minutes < needed + 2 * board.daily_minutes

  // Two subjects come first, so she may get less than one subject alone would give.
  subjects = board.course.subjects()
  most = most_minutes(board, later, subjects)
  if subjects.all(it => most_minutes(board, later, [it]) < most) {
    expect min(minutes, needed) == most
  }
}

test "a year's list has as much work as any choice could, until the days are full" {
  set_time_limit(120s)
  for seed in 0..300 { expect_fullest_list(years_board(seed), 0) }
}

test "a year's list is as full when she has lessons stored, and the trip is some days off" (
  seed: u32,
) {
  var board = years_board(seed), rng = random.new(seed)
  for lesson in board.course.lessons.filter(it => it.needs.is_empty()) {
    for id in lesson.id..lesson.id + rng.below(3) { board.move(id, :on_phone) }
  }

  board.trip.downloads.clear()
  expect_fullest_list(board, rng.below(5))
}

test "a year's list is as full when each lesson also names its subject's first" {
  set_time_limit(120s)
  for seed in 0..40 {
    var board = years_board(seed)
    for lesson in copy board.course.lessons {
      first = board.course.lessons.first_where(it => it.subject == lesson.subject)?.id else 0
      if lesson.id > first + 1 {
        board.revise(Lesson { ..lesson, needs: [first] + lesson.needs })
      }
    }

    expect_fullest_list(board, 0)
  }
}
