import ./lesson { Status }
import ./samples { board_of, course_of, sample, titles }

test "only a learned lesson that's stored, and not kept, is suggested" (
  status: Status,
  is_reference: Bool,
) {
  course = course_of([Lesson { ..sample("M1", status: status), is_reference }])
  expect deletable(course).size == if status == :learned and not is_reference { 1 } else { 0 }
}

test "the largest come first, and those that unfinished work builds on come last" {
  var board = board_of(
    [
      sample("M1", size: 5, status: :learned),
      sample("M2", size: 90, needs: [1], status: :learned),
      sample("M3", needs: [2], status: :studying),
      sample("E1", size: 20, status: :learned),
      Lesson { ..sample("E2", status: :learned), is_reference: true },
    ],
    space: 1,
  )

  expect titles(deletable(board.course)) == "E1 M1 M2"
  delete_all(edit board)
  expect board.free_space() == 116 and deletable(board.course).is_empty()
  expect titles(kept(board.course)) == "E2"
}
