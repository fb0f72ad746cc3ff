// The download list, and the rules that it always keeps.
import time
import ./board { Board }
import ./calendar
import ./course { Course }
import ./lesson { Lesson, LessonId, Megabytes }
import ./search
import ./study { can_start }

// The list has only lessons that she wants, and none twice.
spec fn is_wanted(course: Course, list: [Lesson]) -> Bool {
  every at, lesson in list {
    course.lessons.has(lesson) and lesson.status == :wanted and not list[..at].has(lesson)
  }
}

// Each prerequisite is learned, already stored or earlier in the list.
spec fn is_in_order(course: Course, list: [Lesson]) -> Bool {
  every at, lesson in list {
    every need in lesson.needs {
      course.lessons.any(other => other.id == need and (other.is_learned() or other.has_file()))
        or list[..at].any(earlier => earlier.id == need)
    }
  }
}

// With what she has already downloaded, the list stays within the allowance, and it fits on the
// phone.
spec fn is_within_limits(board: Board, list: [Lesson]) -> Bool {
  size = list.sum(lesson => lesson.size)
  list.is_empty()
    or (board.trip.downloads.sum(it => it.size) + size <= board.trip.allowance
      and size <= board.space)
}

spec fn keeps_rules(board: Board, list: [Lesson]) -> Bool {
  is_wanted(board.course, list)
    and is_in_order(board.course, list)
    and is_within_limits(board, list)
}

// With two such lessons, she has somewhere to turn whichever subject she gets stuck in.
spec fn are_starters(course: Course, first: Lesson, second: Lesson) -> Bool {
  first.subject != second.subject and can_start(course, first) and can_start(course, second)
}

spec fn can_afford(board: Board, first: Lesson, second: Lesson) -> Bool {
  is_within_limits(board, [first, second].filter(lesson => lesson.status == :wanted))
}

// The lessons to download on the coming trip, in order.
pub fn download_list(board: Board, today: time.Date) -> List<Lesson> {
  claim keeps_rules(board, result)

  // If she could afford to have two subjects ready to start, then she'll have two.
  claim every first in board.course.lessons {
    every second in board.course.lessons {
      if are_starters(board.course, first, second) and can_afford(board, first, second) {
        has_backup(board.course, result)
      }
    }
  }

  later = calendar.course_at_trip(board, today)
  starters = cheapest_starters(board, later)
  ranks = study.list_ranks(board.course)
  proposal = search.propose(later, goal(board), starters).sorted_by(id => ranks[id])
  list = admit(board, [], proposal)
  if backups(board, later, list) >= backups(board, later, starters) { return list }

  // The search begins with the starters if it has to, but this doesn't take its word for that.
  admit(board, starters.filter(lesson => not lesson.has_file()), proposal)
}

// The study time that should be on the phone as she leaves town, counting from today. Downloads
// can't help before the trip, so those days only count as far as what's stored now will last.
pub fn minutes_needed(board: Board, today: time.Date) -> Int {
  stored = study.minutes_in(study.usable(board.course))
  before_trip = board.trip.days_to_go(today) * board.daily_minutes
  min(stored, before_trip) + board.trip.days_apart * board.daily_minutes
}

fn goal(board: Board) -> search.Goal {
  search.Goal {
    budget: board.budget(),
    second_starters: second_starters(board).map(lesson => lesson.id),
    minutes: board.trip.days_apart * board.daily_minutes,
    backup_minutes: board.daily_minutes,
    uses_spare_data: board.uses_spare_data,
    downloaded: board.trip.downloads.map(download => download.lesson),
  }
}

// Adds each proposed lesson to the list if the rules allow it, and skips it if they don't.
fn admit(board: Board, start: [Lesson], proposal: [LessonId]) -> List<Lesson> {
  proved require keeps_rules(board, start)
  claim keeps_rules(board, result)
  claim every lesson in start { result.has(lesson) }

  var list: List<Lesson> = start
  var left = board.budget() - start.sum(lesson => lesson.size)
  for id in proposal {
    invariant keeps_rules(board, list) and left == board.budget() - list.sum(it => it.size)

    lesson = board.course.find(id) else continue
    if lesson.status != :wanted or list.has(lesson) or lesson.size > left { continue }
    if not lesson.needs.all(need => is_at_hand(board.course, list, need)) { continue }
    left -= lesson.size
    list.push(lesson)
  }

  list
}

// Whether a lesson is learned, stored or in the list.
pub fn is_at_hand(course: Course, list: [Lesson], id: LessonId) -> Bool {
  course.lessons.any(lesson => lesson.id == id and lesson.status != :wanted)
    or list.any(lesson => lesson.id == id)
}

fn cost(lesson: Lesson) -> Megabytes {
  if lesson.has_file() { 0 } else { lesson.size }
}

// Whether she'll have lessons that she can start in two subjects, once the list is downloaded.
pub fn has_backup(course: Course, list: [Lesson]) -> Bool {
  claim result == any first in course.lessons {
    any second in course.lessons {
      are_starters(course, first, second)
        and (first.has_file() or list.has(first))
        and (second.has_file() or list.has(second))
    }
  }

  ready = course.lessons.filter(
    lesson => (lesson.has_file() or list.has(lesson)) and can_start(course, lesson)
  )
  first = ready.first() else return false
  ready.any(lesson => lesson.subject != first.subject)
}

// Whether she'll have two subjects ready to start today, which matters more, and on the trip's day.
fn backups(board: Board, later: Course, list: [Lesson]) -> (Bool, Bool) {
  (has_backup(board.course, list), has_backup(later, list))
}

fn ready_in(course: Course) -> List<Lesson> {
  course.lessons.filter(lesson => can_start(course, lesson))
}

// If just one subject on her phone is ready to start today, any of these downloads would make two.
fn second_starters(board: Board) -> List<Lesson> {
  course = board.course
  if has_backup(course, []) { return [] }
  stored = course.lessons.first_where(it => it.has_file() and can_start(course, it)) else return []
  budget = board.budget()
  course.lessons.filter(
    it => it.subject != stored.subject and it.size <= budget and can_start(course, it)
  )
}

// The cheapest way to have two subjects ready to start, both today and on the trip's day. If she
// can only afford one or the other, today comes first.
fn cheapest_starters(board: Board, later: Course) -> List<Lesson> {
  (ready_later, seconds) = (ready_in(later), second_starters(board))
  for_trip =
    cheapest_pair(board, ready_later, if seconds.is_empty() { ready_later } else { seconds })
  if has_backup(board.course, for_trip) { return for_trip }

  ready_today = ready_in(board.course)
  for_today = cheapest_pair(board, ready_today, ready_today).filter(lesson => not lesson.has_file())
  if for_today.is_empty() { for_trip } else { for_today }
}

// The cheapest two lessons in different subjects, one from each list, if she can afford them.
fn cheapest_pair(board: Board, firsts: [Lesson], seconds: [Lesson]) -> List<Lesson> {
  first = firsts.min_by(cost) else return []
  second = seconds.min_by(cost) else return []
  var pairs = List<(Lesson, Lesson)>()
  if seconds.filter(it => it.subject != first.subject).min_by(cost) is some(other) {
    pairs.push((first, other))
  }

  if firsts.filter(it => it.subject != second.subject).min_by(cost) is some(other) {
    pairs.push((other, second))
  }

  (one, another) = pairs.min_by(pair => cost(pair.0) + cost(pair.1)) else return []
  if cost(one) + cost(another) <= board.budget() { [one, another] } else { [] }
}
