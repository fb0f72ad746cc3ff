// How a board or a copy that an earlier release saved is opened.
part of board

import ../course { keeps_all_but_names }

// No lesson is merged or dropped. If the board didn't keep `taken`, it's as if she had just typed
// the free space that it shows.
spec fn is_upgrade(board: Board, after: Board) -> Bool {
  after.keeps_taken
    and keeps_all_but_names(board.course, after.course)
    and if board.keeps_taken {
      after.space == board.space and after.taken == board.taken
    } else {
      after.space == board.free_space() and after.taken.is_empty()
    }
}

fn Board.upgrade(edit self) {
  @course.tidy_names()
  if @keeps_taken { return }

  // A space below zero can't stay, since nothing that was taken could now make it up.
  @space = @free_space()
  @taken = Map()
  @keeps_taken = true
}
