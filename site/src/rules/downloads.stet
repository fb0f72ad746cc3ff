// The download list that the page shows. Its rules are in list_rules.stet, choosing.stet chooses
// it, and in_town.stet keeps it steady on the trip's day.
import time
import ./board { Board }
import ./calendar
import ./choosing { fresh_list }
import ./in_town { DownloadList, replayed_head, replayed_list }
import ./list_rules { fills_days, is_unmarked, keeps_rules, keeps_starters, puts_marks_first }
import ./marks

part proofs/removal

// The lessons to download on the coming trip, in order.
pub fn download_list(board: Board, today: time.Date) -> DownloadList {
  spec is_in_town = board.trip.day <= today
  spec later = if is_in_town { board.course } else { calendar.course_at_trip(board, today) }
  spec fetched = board.as_fetched()
  spec head = if is_in_town { replayed_head(fetched) } else { marks.head_of_list(board) }
  claim keeps_rules(board, result.lessons)
  claim puts_marks_first(board, later, head, result.lessons)
  claim if is_unmarked(board) {
    head.is_empty() and keeps_starters(board, later, result.lessons, [])
  }

  claim fills_days(board, if is_in_town { fetched.course } else { later }, result.lessons)
  claim if is_in_town { result.lessons == replayed_list(fetched) }

  if board.trip.day <= today { return in_town.rest_of_list(board) }
  DownloadList(fresh_list(board, calendar.course_at_trip(board, today)))
}
