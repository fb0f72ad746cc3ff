// Proofs about what her ticks, buttons and drags do to the list on the trip's day.
part of moving

import time
import ../downloads { download_list }
import ../in_town { before_last_tick, is_tick }
import ../lesson { Lesson }

// Ticking any lesson of the list leaves the rest of it as it was, on a board of any size.
pub fn ticking_keeps_the_rest(board: Board, today: time.Date, at: Size) -> Bool {
  claim succeeds and result

  list = download_list(board, today).lessons
  if board.trip.day > today or at >= list.size { return true }
  after = after_ticking(board, list[at], Shown { list: list.map(it => it.id), today })
  prove is_tick(board.as_fetched(), list[at], after.as_fetched())
  proof tick_is_found(board.as_fetched(), list[at], after.as_fetched())
  download_list(after, today).lessons == list[..at] + list[at + 1..]
}

// This is the call that the checklist makes. It's apart so that its proof needn't look at the list.
fn after_ticking(board: Board, lesson: Lesson, shown: Shown) -> Board {
  claim if board.course.lessons.has(lesson)
      and lesson.status == :wanted
      and shown.list.has(lesson.id) {
    succeeds
      and is_tick(board, lesson, result)
      and result.taken.entry_list()
        == board.taken.entry_list() + [MapEntry { key: lesson.id, value: lesson.size }]
  }

  var after = board
  press(edit after, lesson.id, :on_phone, shown)
  after
}

proof fn tick_is_found(board: Board, lesson: Lesson, after: Board) {
  require is_tick(board, lesson, after)
  require after.taken.entry_list()
    == board.taken.entry_list() + [MapEntry { key: lesson.id, value: lesson.size }]
  claim before_last_tick(after) is some((before, ticked))
    and identical(before, board)
    and ticked == lesson

  proof maps_go_by_entries()
}

// On the trip's day, a drag to On my phone or Studying leaves just the list that the button would.
pub fn dragging_is_as_pressing(
  board: Board,
  id: LessonId,
  stage: Stage,
  before: LessonId?,
  shown: Shown,
) -> Bool {
  require board.trip.day <= shown.today and stage is :on_phone | :studying
  claim if succeeds { result }

  var pressed = board, dragged = board
  press(edit pressed, id, stage, shown)
  drop(edit dragged, id, stage, before, shown)
  prove identical(dragged.as_fetched(), pressed.as_fetched())
  download_list(dragged, shown.today).lessons == download_list(pressed, shown.today).lessons
}

// On the trip's day, she can start or reorder what's on her phone, and a list that's finished stays
// so.
pub fn finished_list_stays_finished(
  board: Board,
  id: LessonId,
  stage: Stage,
  before: LessonId?,
  today: time.Date,
) -> Bool {
  proved require board.trip.day <= today and is_rearranging(board, id, stage)
  claim succeeds and result

  if not download_list(board, today).lessons.is_empty() { return true }
  shown = Shown { list: [], today }
  var pressed = board, dragged = board, first = board
  press(edit pressed, id, stage, shown)
  drop(edit dragged, id, stage, before, shown)
  put_first(edit first, id, shown)
  download_list(pressed, today).lessons.is_empty()
    and download_list(dragged, today).lessons.is_empty()
    and download_list(first, today).lessons.is_empty()
}
