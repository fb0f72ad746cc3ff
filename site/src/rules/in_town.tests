import ./samples { board_of, sample }

test "going back over her ticks stops at an extra download, so that those cost no searches" {
  var board = board_of([sample("M1"), sample("M2")])
  board.move(1, :on_phone, is_extra: true)
  expect before_last_tick(board) is none
  before = copy board
  board.move(2, :on_phone)
  expect before_last_tick(board) == some((before, before.course.lessons[1]))
}
