// A proof that beginning a lesson in town takes nothing from a list that was chosen before.
part of in_town

import ../course { is_unbegun }

// A list that was chosen as if she had begun nothing is as good for the board that she really has.
proof fn beginning_keeps_marks_first(board: Board, fetched: Board, head: [Lesson], list: [Lesson]) {
  require is_unbegun(board.course, fetched.course)
  require fetched.trip == board.trip and fetched.space == board.space
  require keeps_rules(fetched, list) and puts_marks_first(fetched, fetched.course, head, list)
  claim puts_marks_first(board, board.course, head, list)
  claim is_unmarked(fetched) == is_unmarked(board)

  (lessons, unbegun) = (board.course.lessons, fetched.course.lessons)
  prove every i, it in lessons {
    can_start(board.course, it) == can_start(fetched.course, unbegun[i])
  }

  prove gets_marked(board, head)
  prove if has_two(fetched.course, list) { has_two(board.course, list) }
  prove every i in 0..lessons.size {
    every j in 0..lessons.size {
      if are_starters(board.course, lessons[i], lessons[j])
          and can_afford(board, lessons[i], lessons[j], head) {
        are_starters(fetched.course, unbegun[i], unbegun[j])
          and can_afford(fetched, unbegun[i], unbegun[j], head)
      }
    }
  }

  prove if can_afford_two(board, board.course, head) {
    can_afford_two(fetched, fetched.course, head)
  }
}
