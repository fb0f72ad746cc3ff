// The download list, and the rules that it always keeps.
import time
import ./board { Board }
import ./calendar
import ./course { Course, is_further_on }
import ./filling { fills_days, top_up }
import ./joining
import ./lesson { Lesson, LessonId }
import ./marks { gets_marked }
import ./search
import ./starters { cheapest_starters, second_starters }
import ./study { can_start }
import ./ticks

// The list has only lessons that she wants, and none twice.
spec fn is_wanted(course: Course, list: [Lesson]) -> Bool {
  every at, lesson in list {
    course.lessons.has(lesson) and lesson.status == :wanted and not list[..at].has(lesson)
  }
}

// Each prerequisite is learned, already stored or earlier in the list.
spec fn is_in_order(course: Course, list: [Lesson]) -> Bool {
  every at, lesson in list {
    every need in lesson.needs {
      course.lessons.any(other => other.id == need and (other.is_learned() or other.has_file()))
        or list[..at].any(earlier => earlier.id == need)
    }
  }
}

// With what she has already downloaded, the list stays within the allowance, and it fits on the
// phone.
pub spec fn is_within_limits(board: Board, list: [Lesson]) -> Bool {
  size = list.sum(lesson => lesson.size)
  list.is_empty()
    or (board.trip.downloads.sum(it => it.size) + size <= board.trip.allowance
      and size <= board.space)
}

pub spec fn keeps_rules(board: Board, list: [Lesson]) -> Bool {
  is_wanted(board.course, list)
    and is_in_order(board.course, list)
    and is_within_limits(board, list)
}

// With two such lessons, she has somewhere to turn whichever subject she gets stuck in.
pub spec fn are_starters(course: Course, first: Lesson, second: Lesson) -> Bool {
  first.subject != second.subject and can_start(course, first) and can_start(course, second)
}

// She'll have two such lessons once the list is downloaded.
pub spec fn has_two(course: Course, list: [Lesson]) -> Bool {
  any first in course.lessons {
    any second in course.lessons {
      are_starters(course, first, second)
        and (first.has_file() or list.has(first))
        and (second.has_file() or list.has(second))
    }
  }
}

// Here and below, `head` is the start of the list, which is there for her marks and is paid for
// first.
pub spec fn can_afford(board: Board, first: Lesson, second: Lesson, head: [Lesson]) -> Bool {
  is_within_limits(
    board,
    head + [first, second].filter(it => it.status == :wanted and not head.has(it)),
  )
}

pub spec fn can_afford_two(board: Board, course: Course, head: [Lesson]) -> Bool {
  any first in course.lessons {
    any second in course.lessons {
      are_starters(course, first, second) and can_afford(board, first, second, head)
    }
  }
}

// Whether she can afford two lessons for the trip's day that also leave her two subjects today.
pub spec fn can_afford_both(board: Board, later: Course, head: [Lesson]) -> Bool {
  any first in later.lessons {
    any second in later.lessons {
      are_starters(later, first, second)
        and can_afford(board, first, second, head)
        and has_two(board.course, head + [first, second])
    }
  }
}

// If she could afford to have two subjects ready to start, then she'll have two. That goes for the
// trip's day as well, unless those two would cost her the two of today.
pub spec fn keeps_backups(board: Board, later: Course, list: [Lesson], head: [Lesson]) -> Bool {
  (has_two_today, has_two_later) = (has_two(board.course, list), has_two(later, list))
  if can_afford_two(board, board.course, head) {
    has_two_today and (has_two_later or not can_afford_both(board, later, head))
  } else {
    has_two_today or has_two_later or not can_afford_two(board, later, head)
  }
}

// Her marks come first, and a second subject comes next.
pub spec fn puts_marks_first(board: Board, later: Course, head: [Lesson], list: [Lesson]) -> Bool {
  list.starts_with(head) and gets_marked(board, head) and keeps_backups(board, later, list, head)
}

pub spec fn is_unmarked(board: Board) -> Bool { board.course.lessons.all(it => not it.is_must_get) }

// The list as it is now, and as it was when it was chosen, before the ticks that have shortened it.
pub data Choice { list: List<Lesson>, before_ticks: List<LessonId> }

fn Choice.new(list: List<Lesson>) -> Choice { Choice { list, before_ticks: list.map(it => it.id) } }

// The lessons to download on the coming trip, in order.
pub fn download_list(board: Board, today: time.Date) -> List<Lesson> {
  spec later = calendar.course_at_trip(board, today)
  spec is_in_town = board.trip.day <= today
  spec fetched = board.as_fetched()
  spec head = if is_in_town { head_in_town(fetched) } else { marks.head_of_list(board) }
  claim keeps_rules(board, result)
  claim puts_marks_first(board, later, head, result)
  claim if is_unmarked(board) { head.is_empty() and keeps_backups(board, later, result, []) }
  claim fills_days(board, if is_in_town { fetched.course } else { later }, result)
  claim if is_in_town { result == shown_in_town(fetched) }

  choose(board, today).list
}

pub fn choose(board: Board, today: time.Date) -> Choice {
  later = calendar.course_at_trip(board, today)
  if board.trip.day <= today { list_on_the_day(board) } else { Choice(new_list(board, later)) }
}

// In town, it doesn't matter which of the lessons on her phone she has begun, or their order.
fn list_on_the_day(board: Board) -> Choice {
  spec fetched = board.as_fetched()
  claim keeps_rules(board, result.list)
  claim puts_marks_first(board, board.course, head_in_town(fetched), result.list)
  claim if is_unmarked(board) { head_in_town(fetched).is_empty() }
  claim fills_days(board, fetched.course, result.list)
  claim result.list == shown_in_town(fetched)

  choice = list_in_town(board.as_fetched())
  proof ticks.beginning_keeps_marks_first(board, fetched, head_in_town(fetched), choice.list)
  choice
}

// Removing an unfinished lesson never lets another into the list before the prerequisites that it
// had through that one. Only the proof calls this.
pub fn list_after_removal(board: Board, removed: Lesson, today: time.Date) -> List<Lesson> {
  require board.course.lessons.has(removed) and not removed.is_learned()
  spec waiting = board.course.needing(removed.id)
  spec needs = removed.needs.filter(need => need != removed.id)
  claim succeeds and every at, lesson in result {
    if waiting.any(it => it.id == lesson.id) {
      every need in needs { is_at_hand(board.course, result[..at], need) }
    }
  }

  var after = board
  after.remove(removed.id)
  prove every it in after.course.lessons {
    board.course.lessons.any(before => before.id == it.id and before.status == it.status)
  }

  prove every it in after.course.lessons {
    if waiting.any(before => before.id == it.id) {
      every need in needs { it.needs.has(need) }
    }
  }

  list = download_list(after, today)
  prove every lesson in list { after.course.lessons.has(lesson) }

  prove every at, lesson in list {
    every need in lesson.needs { is_at_hand(board.course, list[..at], need) }
  }

  list
}

// This is list_in_town again, in a form that a proof can look inside.
pub spec fn shown_in_town(board: Board) -> [Lesson] {
  decreases board.trip.downloads.size

  if board.before_last_tick() returns some((before, ticked)) {
    shown = shown_in_town(before)
    if shown.find(ticked) is some(at) { return shown.without(at) }
  }

  if new_list(board, board.course) returns list { return list }
  []
}

// What's left of the head of the list that she was shown.
spec fn head_in_town(board: Board) -> [Lesson] {
  decreases board.trip.downloads.size

  if board.before_last_tick() returns some((before, ticked)) {
    if shown_in_town(before).find(ticked) is some(at) {
      return ticks.head_after(head_in_town(before), at)
    }
  }

  if marks.head_of_list(board) returns head { return head }
  []
}

// A search that's cut short may end elsewhere once a lesson is ticked off. So on the trip's day, a
// tick only shortens the list that she was shown.
fn list_in_town(board: Board) -> Choice {
  claim keeps_rules(board, result.list)
  claim puts_marks_first(board, board.course, head_in_town(board), result.list)
  claim if is_unmarked(board) { head_in_town(board).is_empty() }
  claim fills_days(board, board.course, result.list)
  claim result.list == shown_in_town(board)

  if board.before_last_tick() is some((before, ticked)) {
    Choice { list: shown, before_ticks } = list_in_town(before)
    if shown.find(ticked) is some(at) {
      proof ticks.tick_keeps_rules(before, shown, at, board)
      proof ticks.tick_keeps_backup(before, head_in_town(before), shown, at, board)
      proof ticks.tick_keeps_marked(before, head_in_town(before), shown, at, board)
      proof ticks.tick_keeps_days_filled(before, shown, at, board)
      return Choice { list: shown[..at] + shown[at + 1..], before_ticks }
    }
  }

  Choice(new_list(board, board.course))
}

fn new_list(board: Board, later: Course) -> List<Lesson> {
  proved require is_further_on(board.course, later)
  claim keeps_rules(board, result)
  claim puts_marks_first(board, later, marks.head_of_list(board), result)
  claim fills_days(board, later, result)

  head = marks.head_of_list(board)
  checked = with_the_rest(board, later, head)
  list = top_up(board, later, checked)
  prove if has_backup(board.course, checked) { has_backup(board.course, list) }
  prove if has_backup(later, checked) { has_backup(later, list) }
  list
}

// The rest is chosen as if she would find the head on her phone when she got to town.
fn with_the_rest(board: Board, later: Course, head: [Lesson]) -> List<Lesson> {
  proved require is_further_on(board.course, later) and keeps_rules(board, head)
  claim result.starts_with(head) and keeps_rules(board, result)
  claim keeps_backups(board, later, result, head)

  (with_head, later_with_head) = (board.after_downloading(head), later.after_downloading(head))
  rest = checked_proposal(with_head, later_with_head)
  proof joining.keeps_the_rules(board, head, with_head, rest)
  proof joining.keeps_the_backups(board, later, head, with_head, later_with_head, rest)
  head + rest
}

fn checked_proposal(board: Board, later: Course) -> List<Lesson> {
  proved require is_further_on(board.course, later)
  claim keeps_rules(board, result)
  claim keeps_backups(board, later, result, [])

  starters = cheapest_starters(board, later)
  ranks = study.list_ranks(board.course)
  proposal = search.propose(later, goal(board), starters).sorted_by(id => ranks[id])
  list = admit(board, [], proposal)
  if backups(board, later, list) >= backups(board, later, starters) { return list }

  // The search begins with the starters if it has to, but this doesn't take its word for that.
  fallback = admit(board, starters.filter(lesson => not lesson.has_file()), proposal)
  prove if has_backup(board.course, starters) { has_backup(board.course, fallback) }
  prove if has_backup(later, starters) { has_backup(later, fallback) }
  fallback
}

// The study time that should be on the phone as she leaves town, counting from today. Downloads
// can't help before the trip, so those days only count as far as what's stored now will last.
pub fn minutes_needed(board: Board, today: time.Date) -> Int {
  stored = study.minutes_in(study.usable(board.course))
  before_trip = board.trip.days_to_go(today) * board.daily_minutes
  min(stored, before_trip) + board.trip.days_apart * board.daily_minutes
}

fn goal(board: Board) -> search.Goal {
  search.Goal {
    budget: board.budget(),
    second_starters: second_starters(board).map(lesson => lesson.id),
    minutes: board.trip.days_apart * board.daily_minutes,
    backup_minutes: board.daily_minutes,
    uses_spare_data: board.uses_spare_data,
    downloaded: board.trip.downloads.map(download => download.lesson),
  }
}

// Adds each proposed lesson to the list if the rules allow it, and skips it if they don't.
pub fn admit(board: Board, start: [Lesson], proposal: [LessonId]) -> List<Lesson> {
  proved require keeps_rules(board, start)
  claim keeps_rules(board, result)
  claim result.starts_with(start)
  claim every lesson in result[start.size..] { proposal.has(lesson.id) }
  claim every lesson in board.course.lessons {
    if proposal.has(lesson.id) and lesson.status == :wanted and can_start(board.course, lesson) {
      result.has(lesson) or result.sum(it => it.size) + lesson.size > board.budget()
    }
  }

  var list: List<Lesson> = start
  var left = board.budget() - start.sum(lesson => lesson.size)
  for at, id in proposal {
    invariant keeps_rules(board, list) and left == board.budget() - list.sum(it => it.size)
    invariant list.starts_with(start) and every it in list[start.size..] { proposal.has(it.id) }
    invariant every it in board.course.lessons {
      if proposal[..at].has(it.id) and it.status == :wanted and can_start(board.course, it) {
        list.has(it) or it.size > left
      }
    }

    lesson = board.course.find(id) else continue
    if lesson.status != :wanted or list.has(lesson) or lesson.size > left { continue }
    if not lesson.needs.all(need => is_at_hand(board.course, list, need)) { continue }
    left -= lesson.size
    list.push(lesson)
  }

  list
}

// Whether a lesson is learned, stored or in the list.
pub fn is_at_hand(course: Course, list: [Lesson], id: LessonId) -> Bool {
  claim result
    == (course.lessons.any(it => it.id == id and (it.is_learned() or it.has_file()))
      or list.any(it => it.id == id))

  course.lessons.any(lesson => lesson.id == id and lesson.status != :wanted)
    or list.any(lesson => lesson.id == id)
}

// Whether she'll have lessons that she can start in two subjects, once the list is downloaded.
pub fn has_backup(course: Course, list: [Lesson]) -> Bool {
  claim result == has_two(course, list)

  ready = course.lessons.filter(
    lesson => (lesson.has_file() or list.has(lesson)) and can_start(course, lesson)
  )
  first = ready.first() else return false
  ready.any(lesson => lesson.subject != first.subject)
}

// Whether she'll have two subjects ready to start today, which matters more, and on the trip's day.
fn backups(board: Board, later: Course, list: [Lesson]) -> (Bool, Bool) {
  (has_backup(board.course, list), has_backup(later, list))
}
