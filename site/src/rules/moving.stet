// What her ticks, buttons and drags do to the board. There are two orders to keep: her own, which
// `place` changes and the list follows, and the shelf's, which `shelve` changes. A move also
// depends on the list that she's shown, as in_town.stet explains.
import ./board { Board }
import ./in_town { Shown }
import ./lesson { LessonId, Stage }

part proofs/moving

// The lesson is on her phone, and this move only starts it, puts it back or leaves it where it is.
spec fn is_rearranging(board: Board, id: LessonId, stage: Stage) -> Bool {
  board.course.find(id) is some(lesson)
    and (lesson.status, stage) is (:on_phone | :studying, :on_phone | :studying)
      | (:stuck, :studying)
}

// Moves a lesson to a column, as a button or a tick does. It keeps its place in both orders.
pub fn press(edit board: Board, id: LessonId, stage: Stage, shown: Shown) {
  claim if is_rearranging(old board, id, stage) and shown.is_finished(old board, id) {
    succeeds and identical(board.as_fetched(), old board.as_fetched())
  }

  is_begun = stage == :studying and board.course.find(id)?.status.stage != :studying
  board.move(id, stage, is_extra: shown.is_extra(id))
  if is_begun { in_town.note_beginning(edit board, id, shown) }
}

// A drag also chooses the lesson's place in its column.
pub fn drop(edit board: Board, id: LessonId, stage: Stage, before: LessonId?, shown: Shown) {
  press(edit board, id, stage, shown)

  // A drag in On my phone or Studying mustn't change what she wants most. One in Learned safely
  // can, since a learned lesson has no say in the list. It sets the place that it would go back to.
  if stage is :wanted | :learned { board.place(id, before) }

  // Wanted isn't shown in this order, but its lessons will be once they're on her phone.
  board.shelve(id, before)
}

// This brings forward what a stored lesson rests on too, unless that could reopen a finished list.
pub fn put_first(edit board: Board, id: LessonId, shown: Shown) {
  claim if is_rearranging(old board, id, :studying) and shown.is_finished(old board, id) {
    succeeds and identical(board.as_fetched(), old board.as_fetched())
  }

  if board.course.find(id)?.status == :wanted or not shown.is_finished(board, id) {
    board.place(id, board.course.lessons.first_where(it => it.id != id)?.id)
  }

  board.shelve(id, board.course.shelved().first_where(it => it.id != id)?.id)
}
