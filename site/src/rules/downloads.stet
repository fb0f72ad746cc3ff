// The download list, which keeps the rules in list_rules.stet.
import time
import ./admitting { admit, is_at_hand }
import ./board { Board }
import ./calendar
import ./course { Course, is_further_on }
import ./filling { top_up }
import ./joining
import ./lesson { Lesson, LessonId }
import ./list_rules { fills_days, is_unmarked, keeps_starters, keeps_rules, puts_marks_first }
import ./marks
import ./search
import ./starters { cheapest_starters, has_two_starters, second_starters }
import ./study
import ./ticks

// The list as it is now, and as it was when it was chosen, before the ticks that have shortened it.
pub data Choice { list: List<Lesson>, before_ticks: List<LessonId> }

fn Choice.new(list: List<Lesson>) -> Choice { Choice { list, before_ticks: list.map(it => it.id) } }

// The lessons to download on the coming trip, in order.
pub fn download_list(board: Board, today: time.Date) -> List<Lesson> {
  spec later = calendar.course_at_trip(board, today)
  spec is_in_town = board.trip.day <= today
  spec fetched = board.as_fetched()
  spec head = if is_in_town { head_in_town(fetched) } else { marks.head_of_list(board) }
  claim keeps_rules(board, result)
  claim puts_marks_first(board, later, head, result)
  claim if is_unmarked(board) { head.is_empty() and keeps_starters(board, later, result, []) }
  claim fills_days(board, if is_in_town { fetched.course } else { later }, result)
  claim if is_in_town { result == shown_in_town(fetched) }

  choose(board, today).list
}

pub fn choose(board: Board, today: time.Date) -> Choice {
  later = calendar.course_at_trip(board, today)
  if board.trip.day <= today { list_on_the_day(board) } else { Choice(new_list(board, later)) }
}

// In town, it doesn't matter which of the lessons on her phone she has begun, or their order.
fn list_on_the_day(board: Board) -> Choice {
  spec fetched = board.as_fetched()
  claim keeps_rules(board, result.list)
  claim puts_marks_first(board, board.course, head_in_town(fetched), result.list)
  claim if is_unmarked(board) { head_in_town(fetched).is_empty() }
  claim fills_days(board, fetched.course, result.list)
  claim result.list == shown_in_town(fetched)

  choice = list_in_town(board.as_fetched())
  proof ticks.beginning_keeps_marks_first(board, fetched, head_in_town(fetched), choice.list)
  choice
}

// Removing an unfinished lesson never lets another into the list before the prerequisites that it
// had through that one. Only the proof calls this.
pub fn list_after_removal(board: Board, removed: Lesson, today: time.Date) -> List<Lesson> {
  require board.course.lessons.has(removed) and not removed.is_learned()
  spec waiting = board.course.needing(removed.id)
  spec needs = removed.needs.filter(need => need != removed.id)
  claim succeeds and every at, lesson in result {
    if waiting.any(it => it.id == lesson.id) {
      every need in needs { is_at_hand(board.course, result[..at], need) }
    }
  }

  var after = board
  after.remove(removed.id)
  prove every it in after.course.lessons {
    board.course.lessons.any(before => before.id == it.id and before.status == it.status)
  }

  prove every it in after.course.lessons {
    if waiting.any(before => before.id == it.id) {
      every need in needs { it.needs.has(need) }
    }
  }

  list = download_list(after, today)
  prove every lesson in list { after.course.lessons.has(lesson) }

  prove every at, lesson in list {
    every need in lesson.needs { is_at_hand(board.course, list[..at], need) }
  }

  list
}

// This is list_in_town again, in a form that a proof can look inside.
pub spec fn shown_in_town(board: Board) -> [Lesson] {
  decreases board.trip.downloads.size

  if board.before_last_tick() returns some((before, ticked)) {
    shown = shown_in_town(before)
    if shown.find(ticked) is some(at) { return shown.without(at) }
  }

  if new_list(board, board.course) returns list { return list }
  []
}

// What's left of the head of the list that she was shown.
spec fn head_in_town(board: Board) -> [Lesson] {
  decreases board.trip.downloads.size

  if board.before_last_tick() returns some((before, ticked)) {
    if shown_in_town(before).find(ticked) is some(at) {
      return ticks.head_after(head_in_town(before), at)
    }
  }

  if marks.head_of_list(board) returns head { return head }
  []
}

// A search that's cut short may end elsewhere once a lesson is ticked off. So on the trip's day, a
// tick only shortens the list that she was shown.
fn list_in_town(board: Board) -> Choice {
  claim keeps_rules(board, result.list)
  claim puts_marks_first(board, board.course, head_in_town(board), result.list)
  claim if is_unmarked(board) { head_in_town(board).is_empty() }
  claim fills_days(board, board.course, result.list)
  claim result.list == shown_in_town(board)

  if board.before_last_tick() is some((before, ticked)) {
    Choice { list: shown, before_ticks } = list_in_town(before)
    if shown.find(ticked) is some(at) {
      proof ticks.tick_keeps_rules(before, shown, at, board)
      proof ticks.tick_keeps_starters(before, head_in_town(before), shown, at, board)
      proof ticks.tick_keeps_marked(before, head_in_town(before), shown, at, board)
      proof ticks.tick_keeps_days_filled(before, shown, at, board)
      return Choice { list: shown[..at] + shown[at + 1..], before_ticks }
    }
  }

  Choice(new_list(board, board.course))
}

fn new_list(board: Board, later: Course) -> List<Lesson> {
  proved require is_further_on(board.course, later)
  claim keeps_rules(board, result)
  claim puts_marks_first(board, later, marks.head_of_list(board), result)
  claim fills_days(board, later, result)

  head = marks.head_of_list(board)
  checked = with_the_rest(board, later, head)
  list = top_up(board, later, checked)
  prove if has_two_starters(board.course, checked) { has_two_starters(board.course, list) }
  prove if has_two_starters(later, checked) { has_two_starters(later, list) }
  list
}

// The rest is chosen as if she would find the head on her phone when she got to town.
fn with_the_rest(board: Board, later: Course, head: [Lesson]) -> List<Lesson> {
  proved require is_further_on(board.course, later) and keeps_rules(board, head)
  claim result.starts_with(head) and keeps_rules(board, result)
  claim keeps_starters(board, later, result, head)

  (with_head, later_with_head) = (board.after_downloading(head), later.after_downloading(head))
  rest = checked_proposal(with_head, later_with_head)
  proof joining.keeps_the_rules(board, head, with_head, rest)
  proof joining.keeps_the_starters(board, later, head, with_head, later_with_head, rest)
  head + rest
}

fn checked_proposal(board: Board, later: Course) -> List<Lesson> {
  proved require is_further_on(board.course, later)
  claim keeps_rules(board, result)
  claim keeps_starters(board, later, result, [])

  starters = cheapest_starters(board, later)
  ranks = study.list_ranks(board.course)
  proposal = search.propose(later, goal(board), starters).sorted_by(id => ranks[id])
  list = admit(board, [], proposal)
  if starters_on_each_day(board, later, list) >= starters_on_each_day(board, later, starters) {
    return list
  }

  // The search begins with the starters if it has to, but this doesn't take its word for that.
  fallback = admit(board, starters.filter(lesson => not lesson.has_file()), proposal)
  prove if has_two_starters(board.course, starters) { has_two_starters(board.course, fallback) }
  prove if has_two_starters(later, starters) { has_two_starters(later, fallback) }
  fallback
}

// The study time that should be on the phone as she leaves town, counting from today. Downloads
// can't help before the trip, so those days only count as far as what's stored now will last.
pub fn minutes_needed(board: Board, today: time.Date) -> Int {
  stored = study.minutes_in(study.usable(board.course))
  before_trip = board.trip.days_to_go(today) * board.daily_minutes
  min(stored, before_trip) + board.trip.days_apart * board.daily_minutes
}

fn goal(board: Board) -> search.Goal {
  search.Goal {
    budget: board.budget(),
    second_starters: second_starters(board).map(lesson => lesson.id),
    minutes: board.trip.days_apart * board.daily_minutes,
    backup_minutes: board.daily_minutes,
    uses_spare_data: board.uses_spare_data,
    downloaded: board.trip.downloads.map(download => download.lesson),
  }
}

// Whether she'll have two subjects ready to start today, which matters more, and on the trip's day.
fn starters_on_each_day(board: Board, later: Course, list: [Lesson]) -> (Bool, Bool) {
  (has_two_starters(board.course, list), has_two_starters(later, list))
}
