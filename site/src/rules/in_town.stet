// Why the list stays put on the trip's day, while she ticks it off.
//
// No list is saved, and one that's chosen afresh after a tick may differ, since a search that's cut
// short can end elsewhere. So the list that she was shown is worked out again, in three steps:
//
// 1. `as_fetched` forgets which lessons on her phone she has begun, and how she has arranged them.
// 2. `before_last_tick` takes back her ticks, from the latest, for as long as there are any.
// 3. A list is chosen for the board that's left, and `replay_ticks` takes each ticked lesson out.
//    If one isn't there, as after a change of limit, the list is chosen afresh from that point.
//
// Step 2 stops at a download that isn't just a tick, so the list is chosen afresh from there too.
// The board alone can't show two of those, so they're noted on the download when she makes the
// move: `is_extra` if the lesson wasn't in the list, and `is_begun_early` if she began it before
// the list was finished.
import time
import ./board { Board, is_status_change }
import ./choosing { fresh_list }
import ./lesson { Lesson, LessonId }
import ./list_rules { fills_days, is_unmarked, keeps_rules, puts_marks_first }

part proofs/beginning, proofs/ticking

// The list that's on the page as she makes a move.
pub data Shown { list: List<LessonId>, today: time.Date }

// Whether she's in town, and has nothing left to get once she has this lesson.
pub fn Shown.is_finished(self, board: Board, id: LessonId) -> Bool {
  board.trip.day <= @today and @list.all(it => it == id)
}

// Step 3 would find this out too, but only after another search.
pub fn Shown.is_extra(self, id: LessonId) -> Bool { not @list.has(id) }

// She has just begun this lesson. Only a list that's finished stays put through that.
pub fn note_beginning(edit board: Board, id: LessonId, shown: Shown) {
  if shown.is_finished(board, id) { return }
  for edit download in board.trip.downloads {
    if download.lesson == id { download.is_begun_early = true }
  }
}

// The lessons that are left to get, and the list as it was chosen, before the ticks that have
// shortened it.
pub data DownloadList { lessons: List<Lesson>, before_ticks: List<LessonId> }

// A list that no tick has shortened.
pub fn DownloadList.new(lessons: List<Lesson>) -> DownloadList {
  DownloadList { lessons, before_ticks: lessons.map(it => it.id) }
}

// What's left of the list that she was shown.
pub fn rest_of_list(board: Board) -> DownloadList {
  spec fetched = board.as_fetched()
  claim keeps_rules(board, result.lessons)
  claim puts_marks_first(board, board.course, replayed_head(fetched), result.lessons)
  claim if is_unmarked(board) { replayed_head(fetched).is_empty() }
  claim fills_days(board, fetched.course, result.lessons)
  claim result.lessons == replayed_list(fetched)

  rest = replay_ticks(board.as_fetched())
  proof beginning_keeps_marks_first(board, fetched, replayed_head(fetched), rest.lessons)
  rest
}

// All that happened between these two boards is that she ticked off this lesson.
pub spec fn is_tick(board: Board, lesson: Lesson, after: Board) -> Bool {
  lesson.status == :wanted and is_status_change(board, lesson, :on_phone, false, after)
}

// The board without her latest download, and that lesson as it was. There's none unless that was
// just a tick, and the lesson has stayed in On my phone.
pub fn before_last_tick(board: Board) -> (Board, Lesson)? {
  claim if result is some((before, lesson)) { is_tick(before, lesson, board) }

  download = try board.trip.downloads.last()
  lesson = try board.course.find(download.lesson)
  if download.is_extra or download.is_begun_early { return none }
  if lesson.status != :on_phone or lesson.size != download.size { return none }
  (board.before_fetching(lesson), Lesson { ..lesson, status: :wanted })
}

fn replay_ticks(board: Board) -> DownloadList {
  claim keeps_rules(board, result.lessons)
  claim puts_marks_first(board, board.course, replayed_head(board), result.lessons)
  claim if is_unmarked(board) { replayed_head(board).is_empty() }
  claim fills_days(board, board.course, result.lessons)
  claim result.lessons == replayed_list(board)

  if before_last_tick(board) is some((before, ticked)) {
    DownloadList { lessons: shown, before_ticks } = replay_ticks(before)
    if shown.find(ticked) is some(at) {
      proof tick_keeps_rules(before, shown, at, board)
      proof tick_keeps_starters(before, replayed_head(before), shown, at, board)
      proof tick_keeps_marked(before, replayed_head(before), shown, at, board)
      proof tick_keeps_days_filled(before, shown, at, board)
      return DownloadList { lessons: shown[..at] + shown[at + 1..], before_ticks }
    }
  }

  DownloadList(fresh_list(board, board.course))
}
