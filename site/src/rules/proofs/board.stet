// Proofs that compare a board before and after two changes.
part of board

// Merging the same lessons a second time leaves the board as it was.
pub fn merging_again_changes_nothing(board: Board, listed: [Lesson]) -> Bool {
  claim result

  var once = board
  once.merge(listed)
  var twice = copy once
  twice.merge(listed)
  twice == once
}

// Ticking a wanted lesson and unticking it leaves the board just as it was.
pub fn unticking_undoes_a_tick(board: Board, id: LessonId) -> Bool {
  claim succeeds and result

  if board.course.find(id)?.status != :wanted { return true }
  var after = board
  after.move(id, :on_phone)
  after.cancel_download(id)
  after == board
}
