// A board as a file, to keep as a backup or to pass to another phone.
import json
import ./board { Board }
import ./course { Course }
import ./study

// No use of the page gets near this, and sums of such numbers are still far from overflowing.
const max_count = 1_000_000_000_000

pub fn write(board: Board) -> Text { json.encode(board) }

// The file may have been edited by hand, so this refuses a board that the page couldn't have made.
pub fn read_board(text: Str) -> Board? {
  board = try json.try_decode<Board>(text)
  if is_in_range(board) and can_be_finished(board.course) { board } else { none }
}

// These numbers are counted by the page, so their types give them no limit.
fn is_in_range(board: Board) -> Bool {
  -max_count <= board.space <= max_count
    and 1 <= board.course.next_id <= max_count
    and board.course.lessons.all(lesson => lesson.id >= 1)
}

// Whether every prerequisite is on the board, and none of them go round in a circle.
fn can_be_finished(course: Course) -> Bool {
  ranks = study.ranks_of(course.lessons)
  course.lessons.all(
    lesson => lesson.needs.all(need => ranks.get(need) is some(rank) and rank < ranks[lesson.id])
  )
}
