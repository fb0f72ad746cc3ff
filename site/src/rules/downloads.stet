// The download list, which keeps the rules in list_rules.stet.
import time
import ./board { Board }
import ./calendar
import ./choosing { fresh_list }
import ./lesson { Lesson, LessonId }
import ./list_rules { fills_days, is_unmarked, keeps_rules, keeps_starters, puts_marks_first }
import ./marks

part proofs/beginning, proofs/removal, proofs/ticking

// The list as it is now, and as it was when it was chosen, before the ticks that have shortened it.
pub data Choice { list: List<Lesson>, before_ticks: List<LessonId> }

fn Choice.new(list: List<Lesson>) -> Choice { Choice { list, before_ticks: list.map(it => it.id) } }

// The lessons to download on the coming trip, in order.
pub fn download_list(board: Board, today: time.Date) -> List<Lesson> {
  spec later = calendar.course_at_trip(board, today)
  spec is_in_town = board.trip.day <= today
  spec fetched = board.as_fetched()
  spec head = if is_in_town { head_in_town(fetched) } else { marks.head_of_list(board) }
  claim keeps_rules(board, result)
  claim puts_marks_first(board, later, head, result)
  claim if is_unmarked(board) { head.is_empty() and keeps_starters(board, later, result, []) }
  claim fills_days(board, if is_in_town { fetched.course } else { later }, result)
  claim if is_in_town { result == shown_in_town(fetched) }

  choose(board, today).list
}

pub fn choose(board: Board, today: time.Date) -> Choice {
  later = calendar.course_at_trip(board, today)
  if board.trip.day <= today { list_on_the_day(board) } else { Choice(fresh_list(board, later)) }
}

// In town, it doesn't matter which of the lessons on her phone she has begun, or their order.
fn list_on_the_day(board: Board) -> Choice {
  spec fetched = board.as_fetched()
  claim keeps_rules(board, result.list)
  claim puts_marks_first(board, board.course, head_in_town(fetched), result.list)
  claim if is_unmarked(board) { head_in_town(fetched).is_empty() }
  claim fills_days(board, fetched.course, result.list)
  claim result.list == shown_in_town(fetched)

  choice = list_in_town(board.as_fetched())
  proof beginning_keeps_marks_first(board, fetched, head_in_town(fetched), choice.list)
  choice
}

// This is list_in_town again, in a form that a proof can look inside.
pub spec fn shown_in_town(board: Board) -> [Lesson] {
  decreases board.trip.downloads.size

  if board.before_last_tick() returns some((before, ticked)) {
    shown = shown_in_town(before)
    if shown.find(ticked) is some(at) { return shown.without(at) }
  }

  if fresh_list(board, board.course) returns list { return list }
  []
}

// What's left of the head of the list that she was shown.
spec fn head_in_town(board: Board) -> [Lesson] {
  decreases board.trip.downloads.size

  if board.before_last_tick() returns some((before, ticked)) {
    if shown_in_town(before).find(ticked) is some(at) {
      return head_after(head_in_town(before), at)
    }
  }

  if marks.head_of_list(board) returns head { return head }
  []
}

// A search that's cut short may end elsewhere once a lesson is ticked off. So on the trip's day, a
// tick only shortens the list that she was shown.
fn list_in_town(board: Board) -> Choice {
  claim keeps_rules(board, result.list)
  claim puts_marks_first(board, board.course, head_in_town(board), result.list)
  claim if is_unmarked(board) { head_in_town(board).is_empty() }
  claim fills_days(board, board.course, result.list)
  claim result.list == shown_in_town(board)

  if board.before_last_tick() is some((before, ticked)) {
    Choice { list: shown, before_ticks } = list_in_town(before)
    if shown.find(ticked) is some(at) {
      proof tick_keeps_rules(before, shown, at, board)
      proof tick_keeps_starters(before, head_in_town(before), shown, at, board)
      proof tick_keeps_marked(before, head_in_town(before), shown, at, board)
      proof tick_keeps_days_filled(before, shown, at, board)
      return Choice { list: shown[..at] + shown[at + 1..], before_ticks }
    }
  }

  Choice(fresh_list(board, board.course))
}
