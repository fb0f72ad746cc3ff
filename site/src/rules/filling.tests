import ./samples { board_of, sample, titles }

fn topped_up(board: Board) -> Text { titles(top_up(board, board.course, [])) }

test "an empty proposal is topped up until the days are full, or nothing useful fits" {
  lessons = [
    sample("E1", status: :stuck),
    sample("E2", needs: [1]),
    sample("M1"),
    sample("M2", needs: [3], status: :on_phone),
    sample("M3", size: 11, needs: [4]),
    sample("S1"),
  ]

  expect topped_up(board_of(lessons)) == "M1 M3 S1"
  expect topped_up(board_of(lessons, days: 3)) == "M1 M3"
  expect topped_up(board_of(lessons, data: 20)) == "M1 S1"
  expect topped_up(board_of(lessons, space: 9.99)) == ""
}
