// What her buttons and drags do to the board, which depends on the download list that she's shown.
import time
import ./board { Board }
import ./downloads { download_list }
import ./lesson { LessonId, Stage }

pub data Shown { list: List<LessonId>, today: time.Date }

// Whether she's in town, and has nothing left to get once she has this lesson.
fn Shown.is_finished(self, board: Board, id: LessonId) -> Bool {
  board.trip.day <= @today and @list.all(it => it == id)
}

// The lesson is on her phone, and this move only starts it, puts it back or leaves it where it is.
fn is_rearranging(board: Board, id: LessonId, stage: Stage) -> Bool {
  board.course.find(id) is some(lesson)
    and (lesson.status, stage) is (:on_phone | :studying, :on_phone | :studying)
      | (:stuck, :studying)
}

pub fn press(edit board: Board, id: LessonId, stage: Stage, shown: Shown) {
  claim if is_rearranging(old board, id, stage) and shown.is_finished(old board, id) {
    succeeds and identical(board.as_fetched(), old board.as_fetched())
  }

  is_begun = stage == :studying and board.course.find(id)?.status.stage != :studying
  board.move(id, stage, is_extra: not shown.list.has(id))
  if not is_begun or shown.is_finished(board, id) { return }
  for edit download in board.trip.downloads {
    if download.lesson == id { download.is_begun_early = true }
  }
}

// A drag also chooses the lesson's place in its column. A place among the lessons on her phone says
// nothing of how much she wants those that aren't.
pub fn drop(edit board: Board, id: LessonId, stage: Stage, before: LessonId?, shown: Shown) {
  press(edit board, id, stage, shown)
  if stage is :wanted | :learned { board.place(id, before) }
  board.shelve(id, before)
}

// This brings forward what a stored lesson rests on too, unless that could reopen a finished list.
pub fn put_first(edit board: Board, id: LessonId, shown: Shown) {
  claim if is_rearranging(old board, id, :studying) and shown.is_finished(old board, id) {
    succeeds and identical(board.as_fetched(), old board.as_fetched())
  }

  if board.course.find(id)?.status == :wanted or not shown.is_finished(board, id) {
    board.place(id, board.course.lessons.first_where(it => it.id != id)?.id)
  }

  board.shelve(id, board.course.shelved().first_where(it => it.id != id)?.id)
}

// On the trip's day, a drag to On my phone or Studying leaves just the list that the button would.
// Only the proof calls this.
pub fn dragging_is_as_pressing(
  board: Board,
  id: LessonId,
  stage: Stage,
  before: LessonId?,
  shown: Shown,
) -> Bool {
  require board.trip.day <= shown.today and stage is :on_phone | :studying
  claim if succeeds { result }

  var pressed = board, dragged = board
  press(edit pressed, id, stage, shown)
  drop(edit dragged, id, stage, before, shown)
  prove identical(dragged.as_fetched(), pressed.as_fetched())
  download_list(dragged, shown.today) == download_list(pressed, shown.today)
}

// On the trip's day, she can start or reorder what's on her phone, and a list that's finished stays
// so. Only the proof calls this.
pub fn finished_list_stays_finished(
  board: Board,
  id: LessonId,
  stage: Stage,
  before: LessonId?,
  today: time.Date,
) -> Bool {
  require board.trip.day <= today and is_rearranging(board, id, stage)
  claim succeeds and result

  if not download_list(board, today).is_empty() { return true }
  shown = Shown { list: [], today }
  var pressed = board, dragged = board, first = board
  press(edit pressed, id, stage, shown)
  drop(edit dragged, id, stage, before, shown)
  put_first(edit first, id, shown)
  download_list(pressed, today).is_empty()
    and download_list(dragged, today).is_empty()
    and download_list(first, today).is_empty()
}
