// How a list is chosen afresh. The lessons that she must get come first, then as much of the
// search's proposal as the rules allow, and then anything useful that still fits.
import ./admitting { admit }
import ./board { Board }
import ./course { Course, is_further_on }
import ./filling { top_up }
import ./lesson { Lesson }
import ./list_rules { fills_days, keeps_rules, keeps_starters, puts_marks_first }
import ./marks
import ./search
import ./starters { cheapest_starters, has_two_starters, second_starters }
import ./study

part proofs/joining

// `later` is the course as it'll be on the trip's day.
pub fn fresh_list(board: Board, later: Course) -> List<Lesson> {
  proved require is_further_on(board.course, later)
  claim keeps_rules(board, result)
  claim puts_marks_first(board, later, marks.head_of_list(board), result)
  claim fills_days(board, later, result)

  head = marks.head_of_list(board)
  checked = with_the_rest(board, later, head)
  list = top_up(board, later, checked)
  prove if has_two_starters(board.course, checked) { has_two_starters(board.course, list) }
  prove if has_two_starters(later, checked) { has_two_starters(later, list) }
  list
}

// The rest is chosen as if she would find the head on her phone when she got to town.
fn with_the_rest(board: Board, later: Course, head: [Lesson]) -> List<Lesson> {
  proved require is_further_on(board.course, later) and keeps_rules(board, head)
  claim result.starts_with(head) and keeps_rules(board, result)
  claim keeps_starters(board, later, result, head)

  (with_head, later_with_head) = (board.after_downloading(head), later.after_downloading(head))
  rest = checked_proposal(with_head, later_with_head)
  proof joining_keeps_rules(board, head, with_head, rest)
  proof joining_keeps_starters(board, later, head, with_head, later_with_head, rest)
  head + rest
}

// Takes what the rules allow of the search's proposal, and makes sure of two starters.
fn checked_proposal(board: Board, later: Course) -> List<Lesson> {
  proved require is_further_on(board.course, later)
  claim keeps_rules(board, result)
  claim keeps_starters(board, later, result, [])

  starters = cheapest_starters(board, later)
  ranks = study.list_ranks(board.course)
  proposal = search.propose(later, goal(board), starters).sorted_by(id => ranks[id])
  list = admit(board, [], proposal)
  if starters_on_each_day(board, later, list) >= starters_on_each_day(board, later, starters) {
    return list
  }

  // The search begins with the starters if it has to, but this doesn't take its word for that.
  fallback = admit(board, starters.filter(lesson => not lesson.has_file()), proposal)
  prove if has_two_starters(board.course, starters) { has_two_starters(board.course, fallback) }
  prove if has_two_starters(later, starters) { has_two_starters(later, fallback) }
  fallback
}

fn goal(board: Board) -> search.Goal {
  search.Goal {
    budget: board.budget(),
    second_starters: second_starters(board).map(lesson => lesson.id),
    minutes: board.minutes_between_trips(),
    backup_minutes: board.daily_minutes,
    uses_spare_data: board.uses_spare_data,
    downloaded: board.trip.downloaded(),
  }
}

// Whether she'll have two subjects ready to start today, which matters more, and on the trip's day.
fn starters_on_each_day(board: Board, later: Course, list: [Lesson]) -> (Bool, Bool) {
  (has_two_starters(board.course, list), has_two_starters(later, list))
}
