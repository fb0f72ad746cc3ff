// The download list, and the rules that it always keeps.
import time
import ./board { Board }
import ./calendar
import ./course { Course, is_further_on }
import ./lesson { Lesson, LessonId, Megabytes }
import ./search
import ./study { can_start }

// The list has only lessons that she wants, and none twice.
spec fn is_wanted(course: Course, list: [Lesson]) -> Bool {
  every at, lesson in list {
    course.lessons.has(lesson) and lesson.status == :wanted and not list[..at].has(lesson)
  }
}

// Each prerequisite is learned, already stored or earlier in the list.
spec fn is_in_order(course: Course, list: [Lesson]) -> Bool {
  every at, lesson in list {
    every need in lesson.needs {
      course.lessons.any(other => other.id == need and (other.is_learned() or other.has_file()))
        or list[..at].any(earlier => earlier.id == need)
    }
  }
}

// With what she has already downloaded, the list stays within the allowance, and it fits on the
// phone.
spec fn is_within_limits(board: Board, list: [Lesson]) -> Bool {
  size = list.sum(lesson => lesson.size)
  list.is_empty()
    or (board.trip.downloads.sum(it => it.size) + size <= board.trip.allowance
      and size <= board.space)
}

spec fn keeps_rules(board: Board, list: [Lesson]) -> Bool {
  is_wanted(board.course, list)
    and is_in_order(board.course, list)
    and is_within_limits(board, list)
}

// With two such lessons, she has somewhere to turn whichever subject she gets stuck in.
spec fn are_starters(course: Course, first: Lesson, second: Lesson) -> Bool {
  first.subject != second.subject and can_start(course, first) and can_start(course, second)
}

spec fn can_afford(board: Board, first: Lesson, second: Lesson) -> Bool {
  is_within_limits(board, [first, second].filter(lesson => lesson.status == :wanted))
}

spec fn can_afford_two(board: Board, course: Course) -> Bool {
  any first in course.lessons {
    any second in course.lessons {
      are_starters(course, first, second) and can_afford(board, first, second)
    }
  }
}

// Two lessons that are ready on the trip's day also leave her with two subjects today.
spec fn can_afford_both(board: Board, later: Course) -> Bool {
  any first in later.lessons {
    any second in later.lessons {
      are_starters(later, first, second)
        and can_afford(board, first, second)
        and has_backup(board.course, [first, second])
    }
  }
}

// If she could afford to have two subjects ready to start, then she'll have two. That goes for the
// trip's day as well, unless those two would cost her the two of today.
spec fn keeps_backups(board: Board, later: Course, list: [Lesson]) -> Bool {
  (has_two_today, has_two_later) = (has_backup(board.course, list), has_backup(later, list))
  if can_afford_two(board, board.course) {
    has_two_today and (has_two_later or not can_afford_both(board, later))
  } else {
    has_two_today or has_two_later or not can_afford_two(board, later)
  }
}

// The lessons to download on the coming trip, in order.
pub fn download_list(board: Board, today: time.Date) -> List<Lesson> {
  claim keeps_rules(board, result)
  claim keeps_backups(board, calendar.course_at_trip(board, today), result)

  later = calendar.course_at_trip(board, today)
  starters = cheapest_starters(board, later)
  ranks = study.list_ranks(board.course)
  proposal = search.propose(later, goal(board), starters).sorted_by(id => ranks[id])
  list = admit(board, [], proposal)
  if backups(board, later, list) >= backups(board, later, starters) { return list }

  // The search begins with the starters if it has to, but this doesn't take its word for that.
  safe = admit(board, starters.filter(lesson => not lesson.has_file()), proposal)
  prove if has_backup(board.course, starters) { has_backup(board.course, safe) }
  prove if has_backup(later, starters) { has_backup(later, safe) }
  safe
}

// The study time that should be on the phone as she leaves town, counting from today. Downloads
// can't help before the trip, so those days only count as far as what's stored now will last.
pub fn minutes_needed(board: Board, today: time.Date) -> Int {
  stored = study.minutes_in(study.usable(board.course))
  before_trip = board.trip.days_to_go(today) * board.daily_minutes
  min(stored, before_trip) + board.trip.days_apart * board.daily_minutes
}

fn goal(board: Board) -> search.Goal {
  search.Goal {
    budget: board.budget(),
    second_starters: second_starters(board).map(lesson => lesson.id),
    minutes: board.trip.days_apart * board.daily_minutes,
    backup_minutes: board.daily_minutes,
    uses_spare_data: board.uses_spare_data,
    downloaded: board.trip.downloads.map(download => download.lesson),
  }
}

// Adds each proposed lesson to the list if the rules allow it, and skips it if they don't.
fn admit(board: Board, start: [Lesson], proposal: [LessonId]) -> List<Lesson> {
  proved require keeps_rules(board, start)
  claim keeps_rules(board, result)
  claim every lesson in start { result.has(lesson) }

  var list: List<Lesson> = start
  var left = board.budget() - start.sum(lesson => lesson.size)
  for id in proposal {
    invariant keeps_rules(board, list) and left == board.budget() - list.sum(it => it.size)

    lesson = board.course.find(id) else continue
    if lesson.status != :wanted or list.has(lesson) or lesson.size > left { continue }
    if not lesson.needs.all(need => is_at_hand(board.course, list, need)) { continue }
    left -= lesson.size
    list.push(lesson)
  }

  list
}

// Whether a lesson is learned, stored or in the list.
pub fn is_at_hand(course: Course, list: [Lesson], id: LessonId) -> Bool {
  course.lessons.any(lesson => lesson.id == id and lesson.status != :wanted)
    or list.any(lesson => lesson.id == id)
}

fn cost(lesson: Lesson) -> Megabytes {
  if lesson.has_file() { 0 } else { lesson.size }
}

// Whether she'll have lessons that she can start in two subjects, once the list is downloaded.
pub fn has_backup(course: Course, list: [Lesson]) -> Bool {
  claim result == any first in course.lessons {
    any second in course.lessons {
      are_starters(course, first, second)
        and (first.has_file() or list.has(first))
        and (second.has_file() or list.has(second))
    }
  }

  ready = course.lessons.filter(
    lesson => (lesson.has_file() or list.has(lesson)) and can_start(course, lesson)
  )
  first = ready.first() else return false
  ready.any(lesson => lesson.subject != first.subject)
}

// Whether she'll have two subjects ready to start today, which matters more, and on the trip's day.
fn backups(board: Board, later: Course, list: [Lesson]) -> (Bool, Bool) {
  (has_backup(board.course, list), has_backup(later, list))
}

spec fn are_second_starters(board: Board, seconds: [Lesson]) -> Bool {
  course = board.course
  (every it in seconds {
    course.lessons.has(it) and not it.has_file() and can_start(course, it)
  })
    and every it in course.lessons {
      seconds.has(it)
        == (is_within_limits(board, [it])
          and has_backup(course, [it])
          and not has_backup(course, []))
    }
}

// If just one subject on her phone is ready to start today, any of these downloads would make two.
fn second_starters(board: Board) -> List<Lesson> {
  claim are_second_starters(board, result)

  course = board.course
  if has_backup(course, []) { return [] }
  stored = course.lessons.first_where(it => it.has_file() and can_start(course, it)) else return []
  budget = board.budget()
  course.lessons.filter(
    it => it.subject != stored.subject and it.size <= budget and can_start(course, it)
  )
}

// The cheapest way to have two subjects ready to start, both today and on the trip's day. If she
// can only afford one or the other, today comes first.
fn cheapest_starters(board: Board, later: Course) -> List<Lesson> {
  proved require is_further_on(board.course, later)
  claim keeps_rules(board, result.filter(lesson => not lesson.has_file()))
  claim keeps_backups(board, later, result)

  seconds = second_starters(board)
  prove every it in seconds { later.lessons.has(it) and can_start(later, it) } by {
    stays_ready(board.course, later, it)
  }

  for_trip = cheapest_pair(board, later, seconds)
  prove for_trip.is_empty() or seconds.is_empty() or has_backup(board.course, for_trip)
  if has_backup(board.course, for_trip) {
    prove if for_trip.is_empty() { seconds.is_empty() }
    return for_trip
  }

  pair = cheapest_pair(board, board.course, [])
  for_today = pair.filter(lesson => not lesson.has_file())
  prove every it in for_today { later.lessons.has(it) and can_start(later, it) } by {
    stays_ready(board.course, later, it)
  }

  prove not has_backup(board.course, [])
  if for_today.is_empty() {
    prove pair.is_empty()
    prove not can_afford_two(board, board.course)
    prove every it in seconds { cost(it) > board.budget() }
    prove seconds.is_empty()
    for_trip
  } else {
    prove has_backup(board.course, for_today)
    prove if seconds.is_empty() { for_today == pair }
    prove if seconds.is_empty() { has_backup(later, for_today) }
    prove seconds.is_empty() or for_trip.is_empty()
    if not seconds.is_empty() {
      proof one_is_enough(board, later, seconds)
    }

    prove seconds.is_empty() or not can_afford_both(board, later)
    for_today
  }
}

spec fn can_afford_one_of(board: Board, course: Course, seconds: [Lesson]) -> Bool {
  any first in course.lessons {
    any second in seconds {
      are_starters(course, first, second) and can_afford(board, first, second)
    }
  }
}

// Two downloads that give her a second subject today include one that would do so alone.
proof fn one_is_enough(board: Board, later: Course, seconds: [Lesson]) {
  require not seconds.is_empty() and are_second_starters(board, seconds)
  claim if can_afford_both(board, later) { can_afford_one_of(board, later, seconds) }

  prove has_backup(board.course, [seconds[0]]) and not has_backup(board.course, [])
  prove every first in later.lessons {
    every second in later.lessons {
      if can_afford(board, first, second) and has_backup(board.course, [first, second]) {
        seconds.has(first) or seconds.has(second)
      }
    }
  } by {
    if can_afford(board, first, second) and has_backup(board.course, [first, second]) {
      prove has_backup(board.course, [first]) or has_backup(board.course, [second])
      prove if has_backup(board.course, [first]) {
        board.course.lessons.has(first)
          and first.status == :wanted
          and is_within_limits(board, [first])
      }

      prove if has_backup(board.course, [second]) {
        board.course.lessons.has(second)
          and second.status == :wanted
          and is_within_limits(board, [second])
      }
    }
  }

  prove every first in later.lessons {
    every second in later.lessons {
      can_afford(board, first, second) == can_afford(board, second, first)
    }
  }
}

proof fn stays_ready(course: Course, later: Course, lesson: Lesson) {
  require is_further_on(course, later)
  require course.lessons.has(lesson) and not lesson.has_file() and can_start(course, lesson)
  claim later.lessons.has(lesson) and can_start(later, lesson)
}

// The cheapest two lessons that she could start in different subjects, if she can afford them. If
// any lessons are given as `seconds`, one of the two is among them.
fn cheapest_pair(board: Board, course: Course, seconds: [Lesson]) -> List<Lesson> {
  proved require is_further_on(board.course, course)
  proved require every it in seconds { course.lessons.has(it) and can_start(course, it) }
  claim keeps_rules(board, result.filter(lesson => not lesson.has_file()))
  claim result.is_empty() or has_backup(course, result.filter(lesson => not lesson.has_file()))
  claim result.is_empty()
    or (result.size == 2
      and course.lessons.has(result[0])
      and course.lessons.has(result[1])
      and are_starters(course, result[0], result[1])
      and can_afford(board, result[0], result[1])
      and (seconds.is_empty() or seconds.has(result[1])))
  claim if result.is_empty() {
    not (if seconds.is_empty() {
      can_afford_two(board, course)
    } else {
      can_afford_one_of(board, course, seconds)
    })
  }

  ready = course.lessons.filter(lesson => can_start(course, lesson))
  partners: [Lesson] = if seconds.is_empty() { ready } else { seconds }
  first = ready.min_by(cost) else return []
  second = partners.min_by(cost) else return []
  var pairs = List<(Lesson, Lesson)>()
  if partners.filter(it => it.subject != first.subject).min_by(cost) is some(other) {
    pairs.push((first, other))
  }

  if ready.filter(it => it.subject != second.subject).min_by(cost) is some(other) {
    pairs.push((other, second))
  }

  (one, another) = pairs.min_by(pair => cost(pair.0) + cost(pair.1)) else return []
  prove course.lessons.has(one)
    and course.lessons.has(another)
    and are_starters(course, one, another)
  prove every it in [one, another] {
    it.has_file() or (board.course.lessons.has(it) and it.status == :wanted)
  }

  prove every it in [one, another] {
    every need in it.needs {
      board.course.lessons.any(
        other => other.id == need and (other.is_learned() or other.has_file())
      )
    }
  }

  if cost(one) + cost(another) <= board.budget() { [one, another] } else { [] }
}
