// The rules that a download list always keeps. Nothing here runs: downloads.stet claims these of
// the list that the page shows, whichever way it was chosen.
//
// `head` is the start of the list, which is there for her Must get marks and is paid for first.
// `later` is the course as it'll be on the trip's day.
import ./board { Board }
import ./course { Course }
import ./lesson { Lesson }
import ./study { can_start }

// The list has only lessons that she wants, and none twice.
spec fn is_wanted(course: Course, list: [Lesson]) -> Bool {
  every at, lesson in list {
    course.lessons.has(lesson) and lesson.status == :wanted and not list[..at].has(lesson)
  }
}

// Each prerequisite is learned, already stored or earlier in the list.
spec fn is_in_order(course: Course, list: [Lesson]) -> Bool {
  every at, lesson in list {
    every need in lesson.needs {
      course.lessons.any(other => other.id == need and (other.is_learned() or other.has_file()))
        or list[..at].any(earlier => earlier.id == need)
    }
  }
}

// With what she has already downloaded, the list stays within the allowance, and it fits on the
// phone.
pub spec fn is_within_limits(board: Board, list: [Lesson]) -> Bool {
  size = list.sum(lesson => lesson.size)
  list.is_empty()
    or (board.trip.downloads.sum(it => it.size) + size <= board.trip.allowance
      and size <= board.space)
}

pub spec fn keeps_rules(board: Board, list: [Lesson]) -> Bool {
  is_wanted(board.course, list)
    and is_in_order(board.course, list)
    and is_within_limits(board, list)
}

pub spec fn is_unmarked(board: Board) -> Bool { board.course.lessons.all(it => not it.is_must_get) }

// If the lesson is ready to start, it's in the head, or else wouldn't fit beside it.
pub spec fn is_settled(board: Board, head: [Lesson], lesson: Lesson) -> Bool {
  if can_start(board.course, lesson) {
    head.has(lesson) or not is_within_limits(board, head + [lesson])
  }
}

// Nothing but the head of the list can crowd out a marked lesson that's ready to start.
pub spec fn gets_marked(board: Board, head: [Lesson]) -> Bool {
  every lesson in board.course.lessons {
    if lesson.is_must_get and lesson.status == :wanted { is_settled(board, head, lesson) }
  }
}

// Two *starters* are lessons that are ready to start, in different subjects. With those, she has
// somewhere to turn whichever subject she gets stuck in.
pub spec fn are_starters(course: Course, first: Lesson, second: Lesson) -> Bool {
  first.subject != second.subject and can_start(course, first) and can_start(course, second)
}

// She'll have two starters once the list is downloaded.
pub spec fn has_two(course: Course, list: [Lesson]) -> Bool {
  any first in course.lessons {
    any second in course.lessons {
      are_starters(course, first, second)
        and (first.has_file() or list.has(first))
        and (second.has_file() or list.has(second))
    }
  }
}

pub spec fn can_afford(board: Board, first: Lesson, second: Lesson, head: [Lesson]) -> Bool {
  is_within_limits(
    board,
    head + [first, second].filter(it => it.status == :wanted and not head.has(it)),
  )
}

pub spec fn can_afford_two(board: Board, course: Course, head: [Lesson]) -> Bool {
  any first in course.lessons {
    any second in course.lessons {
      are_starters(course, first, second) and can_afford(board, first, second, head)
    }
  }
}

// Whether she can afford two lessons for the trip's day that also leave her two subjects today.
pub spec fn can_afford_both(board: Board, later: Course, head: [Lesson]) -> Bool {
  any first in later.lessons {
    any second in later.lessons {
      are_starters(later, first, second)
        and can_afford(board, first, second, head)
        and has_two(board.course, head + [first, second])
    }
  }
}

// If she could afford to have two subjects ready to start, then she'll have two. That goes for the
// trip's day as well, unless those two would cost her the two of today.
pub spec fn keeps_starters(board: Board, later: Course, list: [Lesson], head: [Lesson]) -> Bool {
  (has_two_today, has_two_later) = (has_two(board.course, list), has_two(later, list))
  if can_afford_two(board, board.course, head) {
    has_two_today and (has_two_later or not can_afford_both(board, later, head))
  } else {
    has_two_today or has_two_later or not can_afford_two(board, later, head)
  }
}

// Her marks come first, and a second subject comes next.
pub spec fn puts_marks_first(board: Board, later: Course, head: [Lesson], list: [Lesson]) -> Bool {
  list.starts_with(head) and gets_marked(board, head) and keeps_starters(board, later, list, head)
}

// She leaves town with work for every day until the next trip, or else there's no other wanted
// lesson that she could both afford and get to.
pub spec fn fills_days(board: Board, later: Course, list: [Lesson]) -> Bool {
  leaving = later.after_downloading(list)
  if study.usable(leaving) returns work {
    work.sum(it => it.minutes_left()) >= board.trip.days_apart * board.daily_minutes
      or every lesson in leaving.lessons {
        lesson.status != :wanted
          or not is_within_limits(board, list + [lesson])
          or any need in lesson.needs {
            every it in leaving.lessons { it.id != need or not (it.is_learned() or work.has(it)) }
          }
      }
  }
}
