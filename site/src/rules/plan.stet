// The download list, with all that the page says about it.
import time
import ./board { Board }
import ./calendar
import ./cleanup
import ./course { Course, positions }
import ./downloads { download_list }
import ./in_town { DownloadList }
import ./lesson { Lesson, LessonId, Megabytes }
import ./marks
import ./study

// A line of the checklist.
pub data Step { lesson: Lesson, is_downloaded: Bool }

// Why a wanted lesson isn't in the list. An amount says how much more it would take.
pub type Reason =
  | waits_for(List<Lesson>)
  | data_short(Megabytes)
  | space_short(Megabytes)
  | both_short(data: Megabytes, space: Megabytes)
  | not_needed

// A marked lesson's amounts include the wanted lessons that it `brings`.
pub data LeftOut { lesson: Lesson, reason: Reason, brings: List<Lesson> = [] }

// Where she can turn if she gets stuck in `subject`, and how much work that leaves her. If there's
// nowhere, `missed` is the smallest wanted lesson that would do.
pub data Backup { key subject: Text, lesson: Lesson?, minutes: Int, missed: LeftOut? = none }

pub data Plan {
  list: List<Lesson>,
  // The list as it was chosen, before the ticks that have shortened it.
  before_ticks: List<LessonId>,
  // All that she can study once the list is downloaded.
  work: List<Lesson>,
  minutes_short: Int,
}

pub fn Plan.new(board: Board, today: time.Date) -> Plan {
  claim result.list == download_list(board, today).lessons

  DownloadList { lessons: list, before_ticks } = download_list(board, today)
  work = study.usable(board.course, list)
  minutes_short = max(0, minutes_needed(board, today) - study.minutes_in(work))
  Plan { list, before_ticks, work, minutes_short }
}

// The study time that should be on the phone as she leaves town, counting from today. Downloads
// can't help before the trip, so those days only count as far as what's stored now will last.
fn minutes_needed(board: Board, today: time.Date) -> Int {
  stored = study.minutes_in(study.usable(board.course))
  before_trip = board.trip.days_to_go(today) * board.daily_minutes
  min(stored, before_trip) + board.minutes_between_trips()
}

pub fn Plan.size(self) -> Megabytes { cleanup.total_size(@list) }

pub fn Plan.has(self, id: LessonId) -> Bool { @list.any(lesson => lesson.id == id) }

// The list, along with what she has already downloaded on this trip. A lesson keeps its place when
// it's ticked, so that the next one doesn't slide under her finger.
pub fn Plan.checklist(self, board: Board) -> List<Step> {
  claim result.filter(step => not step.is_downloaded).map(step => step.lesson) == @list

  places = @places(board)
  var steps = @list.map(lesson => Step { lesson, is_downloaded: false })
  for lesson in board.course.lessons {
    invariant steps.filter(step => not step.is_downloaded).map(step => step.lesson) == @list

    if not is_ticked(board, lesson) { continue }
    at = steps.find_where(step => places[step.lesson.id] > places[lesson.id]) else steps.size
    steps.insert(at, Step { lesson, is_downloaded: true })
  }

  steps
}

fn is_ticked(board: Board, lesson: Lesson) -> Bool {
  lesson.has_file() and board.trip.has_downloaded(lesson.id)
}

// Where each line of the checklist comes. The lessons alone can't say, since a mark only pulls its
// lesson's prerequisites ahead if that was still wanted when the list was chosen. What she had
// downloaded by then goes where it would be if it were still wanted.
fn Plan.places(self, board: Board) -> Map<LessonId, Size> {
  lines = board.course.lessons.filter(lesson => @has(lesson.id) or is_ticked(board, lesson))
  ranks = positions(marks.in_order(board.course, lines))
  var order = @before_ticks
  for lesson in lines {
    if order.has(lesson.id) { continue }
    order.insert(order.find_where(id => ranks[id] > ranks[lesson.id]) else order.size, lesson.id)
  }

  positions(order)
}

pub fn Plan.left_out(self, board: Board) -> List<LeftOut> {
  others = board.course.lessons.filter(lesson => lesson.status == :wanted and not @has(lesson.id))
  bundles = marks.left_out(board.course, @before_ticks)
  others.map(lesson => match bundles.get(lesson.id) {
    some(bundle) => LeftOut { lesson, reason: shortfall(board, bundle.size), brings: bundle.brings }
    none => LeftOut { lesson, reason: @reason_against(board, lesson) }
  })
}

// With this much more of each, downloads of this size would fit.
spec fn would_fit(board: Board, size: Megabytes, data: Megabytes, space: Megabytes) -> Bool {
  board.trip.downloads.sum(it => it.size) + size <= board.trip.allowance + data
    and size <= max(0, board.space) + space
}

// If she gets what she's told that it would take, that's enough.
spec fn is_enough(board: Board, size: Megabytes, reason: Reason) -> Bool {
  match reason {
    :waits_for(_) => true
    :data_short(data) => would_fit(board, size, data, 0)
    :space_short(space) => would_fit(board, size, 0, space)
    :both_short(data, space) => would_fit(board, size, data, space)
    :not_needed => would_fit(board, size, 0, 0)
  }
}

fn Plan.reason_against(self, board: Board, lesson: Lesson) -> Reason {
  claim is_enough(board, @list.sum(it => it.size) + lesson.size, result)

  missing = board.course.unlearned_needs(lesson).filter(need => not @work.has(need))
  if missing.is_empty() { shortfall(board, @size() + lesson.size) } else { :waits_for(missing) }
}

// How much more it would take to download this much.
fn shortfall(board: Board, size: Megabytes) -> Reason {
  claim is_enough(board, size, result)

  (data, space) = (board.trip.data_used() + size - board.trip.allowance, size - board.free_space())
  match (data > 0, space > 0) {
    (true, true) => :both_short(data, space)
    (true, false) => :data_short(data)
    (false, true) => :space_short(space)
    (false, false) => :not_needed
  }
}

// These are for the days after the trip, so they leave out what she'll have studied by then.
pub fn Plan.backups(self, board: Board, today: time.Date) -> List<Backup> {
  later = calendar.course_at_trip(board, today)
  work = study.usable(later, @list)
  subjects = later.subjects().filter(subject => work.any(it => it.subject == subject))
  subjects.map(subject => {
    rest = study.usable(later, @list, without_subject: subject)
    missed = if rest.is_empty() { @smallest_missed(board, later, subject) } else { none }
    Backup { subject, lesson: rest.first(), minutes: study.minutes_in(rest), missed }
  })
}

// Of the lessons in other subjects that she could start on the trip's day. The higher wins a tie.
fn Plan.smallest_missed(self, board: Board, later: Course, subject: Str) -> LeftOut? {
  would_do = @left_out(board)
    .filter(it => it.lesson.subject != subject and study.can_start(later, it.lesson))
  would_do.min_by(it => it.lesson.size)
}

// How many of the missing minutes she'd get by deleting all that can be deleted. The list itself
// never counts on that space, since the files are still there.
pub fn Plan.gain_from_deleting(self, board: Board, today: time.Date) -> Int {
  if @minutes_short == 0 or board.free_space() >= board.trip.data_left() { return 0 }
  var roomier = board
  cleanup.delete_all(edit roomier)
  max(0, @minutes_short - Plan(roomier, today).minutes_short)
}
