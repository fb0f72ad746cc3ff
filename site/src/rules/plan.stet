// The download list, with all that the page says about it.
import time
import ./board { Board }
import ./calendar
import ./cleanup
import ./downloads
import ./lesson { Lesson, LessonId, Megabytes }
import ./study

// A line of the checklist.
pub data Step { lesson: Lesson, is_downloaded: Bool }

// Why a wanted lesson isn't in the list. An amount says how much more it would take.
pub type Reason =
  | waits_for(List<Lesson>)
  | data_short(Megabytes)
  | space_short(Megabytes)
  | both_short(data: Megabytes, space: Megabytes)
  | not_needed

pub data LeftOut { lesson: Lesson, reason: Reason }

// Where she can turn if she gets stuck in `subject`, and how much work that leaves her.
pub data Backup { key subject: Text, lesson: Lesson?, minutes: Int }

pub data Plan {
  list: List<Lesson>,
  // All that she can study once the list is downloaded.
  work: List<Lesson>,
  minutes_short: Int,
}

pub fn Plan.new(board: Board, today: time.Date) -> Plan {
  claim result.list == downloads.download_list(board, today)

  list = downloads.download_list(board, today)
  work = study.usable(board.course, list)
  minutes_short = max(0, downloads.minutes_needed(board, today) - study.minutes_in(work))
  Plan { list, work, minutes_short }
}

pub fn Plan.size(self) -> Megabytes { cleanup.total_size(@list) }

pub fn Plan.has(self, id: LessonId) -> Bool { @list.any(lesson => lesson.id == id) }

// The list, along with what she has already downloaded on this trip. A lesson keeps its place when
// it's ticked, so that the next one doesn't slide under her finger.
pub fn Plan.checklist(self, board: Board) -> List<Step> {
  claim result.filter(step => not step.is_downloaded).map(step => step.lesson) == @list

  ranks = study.list_ranks(board.course)
  var steps = @list.map(lesson => Step { lesson, is_downloaded: false })
  for lesson in board.course.lessons {
    invariant steps.filter(step => not step.is_downloaded).map(step => step.lesson) == @list

    if not lesson.has_file() or not board.trip.has_downloaded(lesson.id) { continue }
    at = steps.find_where(step => ranks[step.lesson.id] > ranks[lesson.id]) else steps.size
    steps.insert(at, Step { lesson, is_downloaded: true })
  }

  steps
}

pub fn Plan.left_out(self, board: Board) -> List<LeftOut> {
  others = board.course.lessons.filter(lesson => lesson.status == :wanted and not @has(lesson.id))
  others.map(lesson => LeftOut { lesson, reason: @reason_against(board, lesson) })
}

// With this much more of each, downloads of this size would fit.
spec fn would_fit(board: Board, size: Megabytes, data: Megabytes, space: Megabytes) -> Bool {
  board.trip.downloads.sum(it => it.size) + size <= board.trip.allowance + data
    and size <= max(0, board.space) + space
}

fn Plan.reason_against(self, board: Board, lesson: Lesson) -> Reason {
  // If she gets what she's told that it would take, that's enough.
  spec with_it = @list.sum(it => it.size) + lesson.size
  claim match result {
    :waits_for(_) => true
    :data_short(data) => would_fit(board, with_it, data, 0)
    :space_short(space) => would_fit(board, with_it, 0, space)
    :both_short(data, space) => would_fit(board, with_it, data, space)
    :not_needed => would_fit(board, with_it, 0, 0)
  }

  missing = board.course.unlearned_needs(lesson).filter(need => not @work.has(need))
  if not missing.is_empty() { return :waits_for(missing) }

  size = @size() + lesson.size
  (data, space) = (board.trip.data_used() + size - board.trip.allowance, size - board.free_space())
  match (data > 0, space > 0) {
    (true, true) => :both_short(data, space)
    (true, false) => :data_short(data)
    (false, true) => :space_short(space)
    (false, false) => :not_needed
  }
}

// These are for the days after the trip, so they leave out what she'll have studied by then.
pub fn Plan.backups(self, board: Board, today: time.Date) -> List<Backup> {
  later = calendar.course_at_trip(board, today)
  work = study.usable(later, @list)
  subjects = later.subjects().filter(subject => work.any(it => it.subject == subject))
  subjects.map(subject => {
    rest = study.usable(later, @list, without_subject: subject)
    Backup { subject, lesson: rest.first(), minutes: study.minutes_in(rest) }
  })
}

// How many of the missing minutes she'd get by deleting all that can be deleted. The list itself
// never counts on that space, since the files are still there.
pub fn Plan.gain_from_deleting(self, board: Board, today: time.Date) -> Int {
  if @minutes_short == 0 or board.free_space() >= board.trip.data_left() { return 0 }
  var roomier = board
  cleanup.delete_all(edit roomier)
  max(0, @minutes_short - Plan(roomier, today).minutes_short)
}
