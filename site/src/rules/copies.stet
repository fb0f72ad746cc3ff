// A board as a file, to keep as a backup or to pass to another phone.
import json
import ./board { Board }
import ./course { Course }
import ./study

pub fn write(board: Board) -> Text { json.encode(board) }

// The file may have been edited by hand, so this refuses a board that the page couldn't have made.
pub fn read_board(text: Str) -> Board? {
  board = try json.try_decode<Board>(text)
  if can_be_finished(board.course) { board } else { none }
}

// Whether every prerequisite is on the board, and none of them go round in a circle.
fn can_be_finished(course: Course) -> Bool {
  ranks = study.ranks_of(course.lessons)
  course.lessons.all(
    lesson => lesson.needs.all(need => ranks.get(need) is some(rank) and rank < ranks[lesson.id])
  )
}
