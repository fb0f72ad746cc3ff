import ./samples { board_of, sample, titles }

test "a proposal that breaks the rules is cut down to one that doesn't" {
  board = board_of(
    [
      sample("M1"),
      sample("M2", needs: [1]),
      sample("E1", status: :on_phone),
      sample("E2", size: 11),
      sample("E3", needs: [3]),
    ],
    data: 20,
  )

  expect titles(admit(board, [], [2, 99, 3, 1, 1, 4, 5, 2])) == "M1 E3"
}
