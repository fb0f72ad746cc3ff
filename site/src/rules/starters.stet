// Finds the cheapest way to two subjects that are ready to start, for the list to fall back on.
import ./board { Board }
import ./course { Course, is_further_on }
import ./lesson { Lesson, Megabytes }
import ./list_rules {
  are_starters, can_afford, can_afford_two, has_two, is_within_limits, keeps_starters, keeps_rules,
}
import ./study { can_start }

part proofs/starters

spec fn are_second_starters(board: Board, seconds: [Lesson]) -> Bool {
  course = board.course
  (every it in seconds {
    course.lessons.has(it) and not it.has_file() and can_start(course, it)
  })
    and every it in course.lessons {
      seconds.has(it)
        == (is_within_limits(board, [it]) and has_two(course, [it]) and not has_two(course, []))
    }
}

spec fn can_afford_one_of(board: Board, course: Course, seconds: [Lesson]) -> Bool {
  any first in course.lessons {
    any second in seconds {
      are_starters(course, first, second) and can_afford(board, first, second, [])
    }
  }
}

// Whether she'll have lessons that she can start in two subjects, once the list is downloaded.
pub fn has_two_starters(course: Course, list: [Lesson]) -> Bool {
  claim result == has_two(course, list)

  ready = course.lessons.filter(
    lesson => (lesson.has_file() or list.has(lesson)) and can_start(course, lesson)
  )
  first = ready.first() else return false
  ready.any(lesson => lesson.subject != first.subject)
}

fn cost(lesson: Lesson) -> Megabytes {
  if lesson.has_file() { 0 } else { lesson.size }
}

// If just one subject on her phone is ready to start today, any of these downloads would make two.
pub fn second_starters(board: Board) -> List<Lesson> {
  claim are_second_starters(board, result)

  course = board.course
  if has_two_starters(course, []) { return [] }
  stored = course.lessons.first_where(it => it.has_file() and can_start(course, it)) else return []
  budget = board.budget()
  course.lessons.filter(
    it => it.subject != stored.subject and it.size <= budget and can_start(course, it)
  )
}

// The cheapest way to have two subjects ready to start, both today and on the trip's day. If she
// can only afford one or the other, today comes first.
pub fn cheapest_starters(board: Board, later: Course) -> List<Lesson> {
  proved require is_further_on(board.course, later)
  claim keeps_rules(board, result.filter(lesson => not lesson.has_file()))
  claim keeps_starters(board, later, result, [])

  seconds = second_starters(board)
  prove every it in seconds { later.lessons.has(it) and can_start(later, it) } by {
    stays_ready(board.course, later, it)
  }

  for_trip = cheapest_pair(board, later, seconds)
  prove seconds.is_empty() or for_trip.is_empty() != has_two_starters(board.course, for_trip)
  if has_two_starters(board.course, for_trip) { return for_trip }

  // The one that's on her phone is left out, since she may have finished it by the trip.
  pair = cheapest_pair(board, board.course, [])
  for_today = pair.filter(lesson => not lesson.has_file())
  if for_today.is_empty() {
    prove pair.is_empty() and not can_afford_two(board, board.course, [])
    prove every it in seconds { cost(it) > board.budget() }
    prove seconds.is_empty()
    return for_trip
  }

  // With no `seconds`, nothing on her phone is ready, so both of the pair will be there for the
  // trip.
  prove if seconds.is_empty() { not pair[0].has_file() and not pair[1].has_file() }
  prove if seconds.is_empty() { has_two_starters(later, for_today) } by {
    if seconds.is_empty() {
      stays_ready(board.course, later, pair[0])
      stays_ready(board.course, later, pair[1])
    }
  }

  proof one_is_enough(board, later, seconds)
  for_today
}

// The cheapest two lessons that she could start in different subjects, if she can afford them. If
// any lessons are given as `seconds`, one of the two is among them.
fn cheapest_pair(board: Board, course: Course, seconds: [Lesson]) -> List<Lesson> {
  proved require is_further_on(board.course, course)
  proved require every it in seconds { course.lessons.has(it) and can_start(course, it) }
  claim keeps_rules(board, result.filter(lesson => not lesson.has_file()))
  claim result.is_empty()
    or has_two_starters(course, result.filter(lesson => not lesson.has_file()))
  claim result.is_empty()
    or (result.size == 2
      and course.lessons.has(result[0])
      and course.lessons.has(result[1])
      and are_starters(course, result[0], result[1])
      and can_afford(board, result[0], result[1], [])
      and (seconds.is_empty() or seconds.has(result[1])))
  claim if result.is_empty() {
    not (if seconds.is_empty() {
      can_afford_two(board, course, [])
    } else {
      can_afford_one_of(board, course, seconds)
    })
  }

  // One of the two is the cheapest on its side, and the other is the cheapest that can go with it.
  ready = course.lessons.filter(lesson => can_start(course, lesson))
  partners: [Lesson] = if seconds.is_empty() { ready } else { seconds }
  first = ready.min_by(cost) else return []
  second = partners.min_by(cost) else return []
  var pairs = List<(Lesson, Lesson)>()
  if partners.filter(it => it.subject != first.subject).min_by(cost) is some(other) {
    pairs.push((first, other))
  }

  if ready.filter(it => it.subject != second.subject).min_by(cost) is some(other) {
    pairs.push((other, second))
  }

  (one, another) = pairs.min_by(pair => cost(pair.0) + cost(pair.1)) else return []
  prove course.lessons.has(one)
    and course.lessons.has(another)
    and are_starters(course, one, another)
  if cost(one) + cost(another) <= board.budget() { [one, another] } else { [] }
}
