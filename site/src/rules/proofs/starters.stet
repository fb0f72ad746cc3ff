// Lemmas for the claims on the cheapest starters.
part of starters

import ../list_rules { can_afford_both }

// Two downloads that give her a second subject today include one that would do so alone.
proof fn one_is_enough(board: Board, later: Course, seconds: [Lesson]) {
  require are_second_starters(board, seconds)
  claim if not seconds.is_empty() and can_afford_both(board, later, []) {
    can_afford_one_of(board, later, seconds)
  }

  if seconds.is_empty() { return }
  prove has_two(board.course, [seconds[0]]) and not has_two(board.course, [])
  prove every first in later.lessons {
    every second in later.lessons {
      if can_afford(board, first, second, []) and has_two(board.course, [first, second]) {
        seconds.has(first) or seconds.has(second)
      }
    }
  } by {
    prove has_two(board.course, [first, second])
      == (has_two(board.course, [first]) or has_two(board.course, [second]))
  }
}

// A wanted lesson that's ready to start today still is on the trip's day.
proof fn stays_ready(course: Course, later: Course, lesson: Lesson) {
  require is_further_on(course, later)
  require course.lessons.has(lesson) and not lesson.has_file() and can_start(course, lesson)
  claim later.lessons.has(lesson) and can_start(later, lesson)
}
