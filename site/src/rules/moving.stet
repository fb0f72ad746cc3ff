// What her buttons and drags do to the board, which depends on the download list that she's shown.
import time
import ./board { Board }
import ./downloads { download_list }
import ./lesson { LessonId, Stage }

pub data Shown { list: List<LessonId>, today: time.Date }

pub fn press(edit board: Board, id: LessonId, stage: Stage, shown: Shown) {
  board.move(id, stage, is_extra: not shown.list.has(id))
}

// A drag also chooses the lesson's place in its column.
pub fn drop(edit board: Board, id: LessonId, stage: Stage, before: LessonId?, shown: Shown) {
  press(edit board, id, stage, shown)
  board.place(id, before)
}

pub fn put_first(edit board: Board, id: LessonId, _shown: Shown) {
  board.place(id, board.course.lessons.first_where(it => it.id != id)?.id)
}

// On the trip's day, a drag to On my phone or Studying leaves just the list that the button would.
// Only the proof calls this.
pub fn dragging_is_as_pressing(
  board: Board,
  id: LessonId,
  stage: Stage,
  before: LessonId?,
  shown: Shown,
) -> Bool {
  require board.trip.day <= shown.today and stage is :on_phone | :studying
  claim if succeeds { result }

  var pressed = board, dragged = board
  press(edit pressed, id, stage, shown)
  drop(edit dragged, id, stage, before, shown)
  download_list(dragged, shown.today) == download_list(pressed, shown.today)
}

// On the trip's day, she can start or reorder what's on her phone, and a list that's finished stays
// so. Only the proof calls this.
pub fn finished_list_stays_finished(
  board: Board,
  id: LessonId,
  stage: Stage,
  before: LessonId?,
  today: time.Date,
) -> Bool {
  require board.trip.day <= today and stage is :on_phone | :studying
  require board.course.find(id)?.status is some(:on_phone | :studying)
  claim if succeeds { result }

  if not download_list(board, today).is_empty() { return true }
  shown = Shown { list: [], today }
  var pressed = board, dragged = board, first = board
  press(edit pressed, id, stage, shown)
  drop(edit dragged, id, stage, before, shown)
  put_first(edit first, id, shown)
  download_list(pressed, today).is_empty()
    and download_list(dragged, today).is_empty()
    and download_list(first, today).is_empty()
}
