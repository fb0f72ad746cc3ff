// Proofs that the head of a list, joined to a rest that was chosen with it on her phone, keeps the
// rules.
part of choosing

import ../list_rules { are_starters, can_afford, can_afford_both, can_afford_two, has_two }
import ../study { can_start }

// The head is on her phone, and all else is as it was.
spec fn has_head(course: Course, head: [Lesson], after: Course) -> Bool {
  (every it in head { course.lessons.has(it) and it.status == :wanted })
    and after.lessons.size == course.lessons.size
    and every at, it in course.lessons {
      after.lessons[at] == if head.has(it) { Lesson { ..it, status: :on_phone } } else { it }
    }
}

// The head is taken off her limits.
spec fn has_paid(board: Board, head: [Lesson], after: Board) -> Bool {
  after.space == board.space - head.sum(it => it.size)
    and after.trip.allowance == board.trip.allowance - head.sum(it => it.size)
    and after.trip.downloads == board.trip.downloads
}

proof fn joining_keeps_rules(board: Board, head: [Lesson], after: Board, rest: [Lesson]) {
  require has_head(board.course, head, after.course) and has_paid(board, head, after)
  require keeps_rules(board, head) and keeps_rules(after, rest)
  claim keeps_rules(board, head + rest)
}

proof fn joining_keeps_starters(
  board: Board,
  later: Course,
  head: [Lesson],
  after: Board,
  later_after: Course,
  rest: [Lesson],
) {
  require has_head(board.course, head, after.course) and has_head(later, head, later_after)
  require has_paid(board, head, after) and keeps_starters(after, later_after, rest, [])
  claim keeps_starters(board, later, head + rest, head)

  // One argument serves for today and for the trip's day.
  has_the_same_starters(board.course, head, after.course, rest)
  affords_as_much(board, board.course, head, after, after.course)
  has_the_same_starters(later, head, later_after, rest)
  affords_as_much(board, later, head, after, later_after)
}

proof fn has_the_same_starters(course: Course, head: [Lesson], after: Course, rest: [Lesson]) {
  require has_head(course, head, after)
  claim has_two(after, rest) == has_two(course, head + rest)

  prove every at, it in course.lessons {
    now = after.lessons[at]
    can_start(course, it) == can_start(after, now)
      and (it.has_file() or (head + rest).has(it)) == (now.has_file() or rest.has(now))
  }
}

proof fn affords_as_much(
  board: Board,
  course: Course,
  head: [Lesson],
  after: Board,
  with_head: Course,
) {
  require has_head(board.course, head, after.course) and has_head(course, head, with_head)
  require has_paid(board, head, after)
  claim if can_afford_two(board, course, head) { can_afford_two(after, with_head, []) }
  claim if can_afford_both(board, course, head) { can_afford_both(after, with_head, []) }

  (lessons, now) = (course.lessons, with_head.lessons)
  prove every at, it in lessons { can_start(course, it) == can_start(with_head, now[at]) }
  prove every i in 0..lessons.size {
    every j in 0..lessons.size {
      if are_starters(course, lessons[i], lessons[j])
          and can_afford(board, lessons[i], lessons[j], head) {
        are_starters(with_head, now[i], now[j]) and can_afford(after, now[i], now[j], [])
      }
    }
  }

  prove every i in 0..lessons.size {
    every j in 0..lessons.size {
      if has_two(board.course, head + [lessons[i], lessons[j]]) {
        has_two(after.course, [now[i], now[j]])
      }
    }
  } by {
    has_the_same_starters(board.course, head, after.course, [now[i], now[j]])
  }
}
