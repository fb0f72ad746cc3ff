import ./cleanup
import ./lesson { Lesson, LessonId, Stage }
import ./plan { Plan }
import ./samples { board_of, january, sample }

test "a file with a circle, a missing prerequisite or an impossible number is refused" {
  saved = write(board_of([sample("M1"), sample("M2", needs: [1])]))
  expect read_board(saved) is not none
  for (right, wrong) in [
    (`"needs":[]`, `"needs":[2]`),
    (`"needs":[1]`, `"needs":[2]`),
    (`"needs":[1]`, `"needs":[9]`),
    (`"size":10`, `"size":-10`),
    (`"space":1000.00`, `"space":92233720368547758.07`),
    (`"next_id":3`, `"next_id":9223372036854775807`),
  ] {
    expect read_board(saved.replace(right, wrong)) is none
  }
}

test "a copy is refused if it would give back more than a stored lesson could have taken" {
  var board = board_of([sample("M1"), sample("M2")])
  board.move(1, :on_phone)
  with_taken = each(`[[1,10.01]]`, `[[1,-1]]`, `[[2,10]]`, `[[9,10]]`)
  expect read_board(write(board).replace(`[[1,10.00]]`, with_taken)) is none
}

test "whichever number in a copy is made extreme, it's refused or the board can still be used" {
  var board = board_of([sample("M1"), sample("M2"), sample("E1", status: :learned)])
  board.move(1, :on_phone)
  saved = write(board)
  extreme = each("0", "1", "92233720368547758", "9223372036854775807")
  sign = each("", "-")
  digits = ascii_set("0123456789.")
  for at in 1..saved.size {
    if saved[at - 1] is not ':' | '[' | ',' or not digits.has(saved[at]) { continue }
    rest = saved[saved.bytes.skip(at, digits)..]
    var opened = read_board("{saved[..at]}{sign}{extreme}{rest}") else continue
    _ = Plan(opened, january(9)).left_out(opened)
    cleanup.delete_all(edit opened)
    opened.add(sample("S1"))
    for lesson in copy opened.course.lessons { opened.move(lesson.id, :studying) }

    expect opened.course.lessons.count(it => it.status == :studying) == 4
  }
}

test "a copy that the first release saved opens as if she had just typed its free space" {
  var board = read_board(
    `{"course":{"lessons":[{"id":1,"title":"M1","subject":"M","size":12.5,"minutes":60,"needs":[],`
      + `"link":"","is_reference":false,"status":"on_phone","quarters_done":0}],"next_id":2},`
      + `"trip":{"day":"2027-01-10","days_apart":7,"allowance":50,`
      + `"downloads":[{"lesson":1,"size":12.5}]},`
      + `"space":67.5,"daily_minutes":60,"uses_spare_data":false,"is_example":false}`
  ) else panic("it should read")

  board.catch_up(january(10))

  var expected = board_of([sample("M1", size: 12.5)], data: 50, space: 80)
  expected.move(1, :on_phone)
  expected.set_free_space(67.5)
  expect board == expected and not board.course.lessons[0].is_must_get
}

type Id = LessonId where 1 <= it <= 4

type Change =
  | add(Id, Id)
  | revise(Id, Id, Id)
  | remove(Id)
  | place(Id, Id)
  | shelve(Id, Id)
  | move(Id, Stage)

fn apply(edit board: Board, change: Change) {
  match change {
    :add(first, second) => board.add(sample("M", needs: [first, second]))
    :revise(id, first, second) => board.revise(Lesson { ..sample("E", needs: [first, second]), id })
    :remove(id) => board.remove(id)
    :place(id, before) => board.place(id, before)
    :shelve(id, before) => board.shelve(id, before)
    :move(id, stage) => board.move(id, stage)
  }
}

test "any board that she can make has no circles, and reads back the same" (changes: List<Change>) {
  var board = board_of([sample("M1"), sample("M2", needs: [1])])
  for change in changes {
    before = copy board
    apply(edit board, change) catch _ { expect board == before }
    expect read_board(write(board)) == board
  }
}
