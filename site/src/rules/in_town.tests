import random
import ./drawn { Limits, Sketch, Small, board_from, drawn_board, with_marks, years_board }
import ./moving
import ./plan { Plan }
import ./samples { board_of, january, list_for, sample }

test "going back over her ticks stops at an extra download, so that those cost no searches" {
  var board = board_of([sample("M1"), sample("M2")])
  board.move(1, :on_phone, is_extra: true)
  expect before_last_tick(board) is none
  before = copy board
  board.move(2, :on_phone)
  expect before_last_tick(board) == some((before, before.course.lessons[1]))
}

test "the rest of the list stays put as she downloads it, in any order" (
  sketches: List<Sketch>,
  limits: Limits,
  picks: List<Small>,
) {
  var board = board_from(sketches, limits)
  var left = list_for(board)
  for pick in picks {
    if left.is_empty() { break }
    board.move(left.remove(pick % left.size).id, :on_phone)
    expect list_for(board) == left
    expect board.trip.data_used() <= board.trip.allowance and board.space >= 0
  }
}

fn checklist_ids(board: Board) -> List<LessonId> {
  Plan(board, january(10)).checklist(board).map(step => step.lesson.id)
}

// Ticks off the whole list in a drawn order, and now and then takes an earlier tick back.
fn expect_to_stay_put(take board: Board, seed: Int) {
  (list, lines) = (list_for(board), checklist_ids(board))
  var rng = random.new(seed), left = copy list
  while not left.is_empty() {
    pick = list[rng.below(list.size)]
    if not left.has(pick) and rng.below(4) == 0 {
      board.cancel_download(pick.id)
      left = list.filter(it => it == pick or left.has(it))
    } else {
      board.move(left.remove(rng.below(left.size)).id, :on_phone)
    }

    expect list_for(board) == left
    expect checklist_ids(board) == lines
  }
}

test "a year's list stays put as she ticks and unticks it" {
  set_time_limit(120s)
  for seed in 0..20 { expect_to_stay_put(years_board(seed), seed) }
}

test "a year's list stays put too once she has fetched other lessons, or changed a limit" (
  seed: u32,
) {
  set_time_limit(120s)
  var board = years_board(seed), rng = random.new(seed)
  for _ in 0..rng.below(3) {
    board.move(list_for(board)[0].id, :on_phone)
    match rng.below(3) {
      0 => board.move(1 + rng.below(72), :on_phone, is_extra: rng.below(2) == 0)
      1 => board.daily_minutes = 60 + rng.below(120)
      else => board.uses_spare_data = true
    }
  }

  expect_to_stay_put(board, seed)
}

test "a list with marks stays put as she ticks and unticks it, and so do its lines" (seed: u32) {
  set_time_limit(120s)
  expect_to_stay_put(with_marks(drawn_board(seed, 12), seed, most: 6), seed)
  expect_to_stay_put(with_marks(years_board(seed), seed, most: 6), seed)
}

test "it does so too once she has fetched a marked lesson ahead of what it rests on" (seed: u32) {
  var board = with_marks(drawn_board(seed, 12), seed, most: 6)
  marked = board.course.lessons.last_where(it => it.is_must_get) else return
  list = list_for(board).map(it => it.id)
  moving.press(edit board, marked.id, :studying, Shown { list, today: january(10) })
  expect_to_stay_put(board, seed)
}

test "a year's list stays put if her phone shows the free space that she's told after a tick" {
  for seed in 0..5 {
    var board = years_board(seed)
    list = list_for(board)
    for at, lesson in list[..4] {
      board.move(lesson.id, :on_phone)
      board.set_free_space(board.free_space())
      expect list_for(board) == list[at + 1..]
    }
  }
}

test "noting which downloads were extra doesn't change any list" (seed: u32) {
  var plain = years_board(seed), rng = random.new(seed)
  var noted = copy plain
  for _ in 0..4 {
    list = list_for(plain)
    id = if rng.below(2) == 0 { list[0].id } else { 1 + rng.below(72) }
    plain.move(id, :on_phone)
    noted.move(id, :on_phone, is_extra: not list.any(it => it.id == id))
    expect list_for(noted) == list_for(plain)
  }
}
