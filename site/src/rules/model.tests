// A slow, plain model of her days and of the best list, written from README.md. It calls none of
// the code that it checks, so that one slip can't change both.
import ./board { Board }
import ./drawn { Subject }
import ./lesson { Lesson, LessonId }

// The minutes that each lesson still takes.
pub type Left = Map<LessonId, Int>

// Her own order, except that an unfinished lesson's prerequisites are pulled ahead of it.
pub fn in_order(lessons: [Lesson]) -> List<Lesson> {
  var ordered = List<Lesson>()
  for lesson in lessons { put_after_needs(edit ordered, lesson, lessons) }

  ordered
}

fn put_after_needs(edit ordered: List<Lesson>, lesson: Lesson, lessons: [Lesson]) {
  if ordered.any(it => it.id == lesson.id) { return }
  for need in lesson.needs {
    if lesson.status is :learned | :deleted { break }
    if lessons.first_where(it => it.id == need) is some(earlier) {
      put_after_needs(edit ordered, earlier, lessons)
    }
  }

  ordered.push(lesson)
}

// What she has begun comes first, then the rest of what's on the phone, and then what she wants.
fn study_order(board: Board) -> List<Lesson> {
  (lessons, shelf) = (board.course.lessons, board.course.shelf)
  shelved = shelf.flat_map(id => lessons.filter(it => it.id == id))
    + lessons.filter(it => not shelf.has(it.id))
  in_order(
    shelved.filter(it => it.status is :studying | :stuck)
      + shelved.filter(it => it.status == :on_phone)
      + lessons.filter(it => it.status == :wanted)
  )
}

pub fn left_today(board: Board) -> Left {
  Map.of(board.course.lessons, it => {
    is_learned = it.status is :learned | :deleted
    (it.id, if is_learned { 0 } else { it.minutes - it.minutes * it.quarters_done / 4 })
  })
}

pub fn is_open(lesson: Lesson, downloads: [Lesson]) -> Bool {
  lesson.status is :on_phone | :studying or downloads.has(lesson)
}

pub fn is_ready(lesson: Lesson, left: Left) -> Bool {
  left[lesson.id] > 0 and lesson.needs.all(id => left[id] == 0)
}

// All that she can get through, in turn. What needs none of the downloads comes first.
fn line_of_work(board: Board, downloads: [Lesson]) -> List<Lesson> {
  var left = left_today(board), line = List<Lesson>()
  for at_hand in [downloads[..0], downloads] {
    for lesson in study_order(board) {
      if not is_open(lesson, at_hand) or not is_ready(lesson, left) { continue }
      line.push(lesson)
      left[lesson.id] = 0
    }
  }

  line
}

// Studies for one day, and returns the minutes that went to each lesson.
pub fn study_a_day(board: Board, edit left: Left, downloads: [Lesson]) -> List<(LessonId, Int)> {
  var sittings = List<(LessonId, Int)>(), free = board.daily_minutes
  for lesson in line_of_work(board, downloads) {
    spent = min(free, left[lesson.id])
    if spent > 0 { sittings.push((lesson.id, spent)) }
    left[lesson.id] -= spent
    free -= spent
  }

  sittings
}

// What's left once she has studied what's on her phone for `wait` days.
pub fn left_after(board: Board, wait: Int) -> Left {
  var left = left_today(board)
  for _ in 0..wait { _ = study_a_day(board, edit left, []) }

  left
}

pub fn has_two_ready(board: Board, left: Left, downloads: [Lesson]) -> Bool {
  ready = board.course.lessons.filter(it => is_open(it, downloads) and is_ready(it, left))
  Set.of(ready.map(it => it.subject)).size >= 2
}

// Plays out her week: she studies whatever she can, until there's nothing left.
pub fn minutes_studied(
  board: Board,
  take left: Left,
  downloads: [Lesson],
  avoided: Str = "",
) -> Int {
  var minutes = 0
  loop {
    next = board.course.lessons.first_where(
      it => it.subject != avoided and is_open(it, downloads) and is_ready(it, left)
    ) else return minutes
    minutes += left[next.id]
    left[next.id] = 0
  }
}

// Whether she can't get to `later` without `earlier`.
pub fn rests_on(board: Board, later: Lesson, earlier: Lesson) -> Bool {
  board.course.lessons.any(it => {
    later.needs.has(it.id)
      and it.status is not :learned | :deleted
      and (it == earlier or rests_on(board, it, earlier))
  })
}

// Every order of these lessons in which none comes before one that it rests on.
fn orders(board: Board, lessons: [Lesson]) -> List<List<Lesson>> {
  if lessons.is_empty() { return [[]] }
  lessons
    .filter(first => not lessons.any(it => rests_on(board, first, it)))
    .flat_map(first => orders(board, lessons.filter(it => it != first)).map(it => [first] + it))
}

// The marked lessons among these downloads and those that they rest on. Of all the orders for them,
// it's the one that has the first marked lesson earliest, then the second, and so on.
pub fn for_marks(board: Board, downloads: [Lesson]) -> List<Lesson> {
  marked = board.course.lessons.filter(it => it.is_must_get and downloads.has(it))
  needed = in_order(board.course.lessons).filter(it => {
    downloads.has(it) and marked.any(mark => mark == it or rests_on(board, mark, it))
  })

  orders(board, needed).min_by(order => marked.filter_map(it => order.find(it))) else []
}

// What makes a list best, in order. All but the first two are about the days after the trip.
pub data Worth {
  gets_marked: List<Bool>,
  has_two_today: Bool,
  has_backup: Bool,
  minutes: Int,
  backup_minutes: Int,
}

pub Worth is Ordered

pub fn worth(board: Board, now: Left, later: Left, downloads: [Lesson]) -> Worth {
  backup = Subject.all
      .map(subject => minutes_studied(board, later, downloads, avoided: subject.name))
      .min()
    else 0
  marked = board.course.lessons.filter(it => it.is_must_get and it.status == :wanted)
  Worth {
    gets_marked: marked.map(it => is_usable(board, now, downloads, it)),
    has_two_today: has_two_ready(board, now, downloads),
    has_backup: backup > 0,
    minutes: min(
      minutes_studied(board, later, downloads),
      board.daily_minutes * board.trip.days_apart,
    ),
    backup_minutes: min(backup, board.daily_minutes),
  }
}

// Every way to choose up to `most` of these lessons that she can afford.
pub fn choices(board: Board, lessons: [Lesson], most: Int) -> List<List<Lesson>> {
  var all: List<List<Lesson>> = [[]]
  for lesson in lessons.filter(it => it.status == :wanted) {
    all = all + all.filter(choice => choice.size < most).map(choice => choice + [lesson])
  }

  limit = min(board.trip.allowance - board.trip.downloads.sum(it => it.size), board.space)
  all.filter(choice => choice.is_empty() or choice.sum(it => it.size) <= limit)
}

// Whether a lesson is one of these downloads, and she could get through it.
fn is_usable(board: Board, now: Left, downloads: [Lesson], lesson: Lesson) -> Bool {
  minutes_studied(board, now, downloads.filter(it => it != lesson))
    < minutes_studied(board, now, downloads)
}

pub fn is_all_usable(board: Board, now: Left, downloads: [Lesson]) -> Bool {
  downloads.all(lesson => is_usable(board, now, downloads, lesson))
}

// The most work that the budget can buy in these subjects, on a year's board. For each whole number
// of megabytes, it tries every length of every subject's chain.
pub fn most_minutes(board: Board, later: Left, subjects: [Text]) -> Int {
  budget = max(0, board.trip.allowance.units - board.trip.downloads.sum(it => it.size.units)) / 100
  var most = List.filled(budget + 1, 0)
  for subject in subjects {
    without = copy most
    var cost = 0, minutes = 0
    for lesson in board.course.lessons.filter(it => it.subject == subject) {
      if lesson.status == :wanted { cost += lesson.size.units / 100 }
      minutes += later[lesson.id]
      for spent in cost..=budget {
        most[spent] = max(most[spent], without[spent - cost] + minutes)
      }
    }
  }

  min(most[budget], board.daily_minutes * board.trip.days_apart)
}
