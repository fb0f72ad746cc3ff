import ./lesson { Lesson, LessonId, Stage }
import ./samples { board_of, sample }

test "a file with a circle, a missing prerequisite or an impossible size is refused" {
  saved = write(board_of([sample("M1"), sample("M2", needs: [1])]))
  expect read_board(saved) is not none
  for (right, wrong) in [
    (`"needs":[]`, `"needs":[2]`),
    (`"needs":[1]`, `"needs":[2]`),
    (`"needs":[1]`, `"needs":[9]`),
    (`"size":10`, `"size":-10`),
  ] {
    expect read_board(saved.replace(right, wrong)) is none
  }
}

type Id = LessonId where 1 <= it <= 4
type Change = add(Id, Id) | revise(Id, Id, Id) | remove(Id) | place(Id, Id) | move(Id, Stage)

fn apply(edit board: Board, change: Change) {
  match change {
    :add(first, second) => board.add(sample("M", needs: [first, second]))
    :revise(id, first, second) => board.revise(Lesson { ..sample("E", needs: [first, second]), id })
    :remove(id) => board.remove(id)
    :place(id, before) => board.place(id, before)
    :move(id, stage) => board.move(id, stage)
  }
}

test "any board that she can make has no circles, and reads back the same" (changes: List<Change>) {
  var board = board_of([sample("M1"), sample("M2", needs: [1])])
  for change in changes {
    before = copy board
    apply(edit board, change) catch _ { expect board == before }
    expect read_board(write(board)) == board
  }
}
