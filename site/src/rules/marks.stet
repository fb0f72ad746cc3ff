// The head of the download list: the lessons that she must get, and what they rest on.
import ./admitting { admit }
import ./board { Board }
import ./course { Course }
import ./lesson { Lesson, LessonId, Megabytes }
import ./list_rules { gets_marked, is_settled, is_within_limits, keeps_rules }
import ./study { can_start }

// The mark only counts while the lesson is wanted.
pub fn counts(lesson: Lesson) -> Bool { lesson.is_must_get and lesson.status == :wanted }

// Goes for each marked lesson in turn, in their order in Wanted.
pub fn head_of_list(board: Board) -> List<Lesson> {
  spec course = board.course
  claim keeps_rules(board, result) and gets_marked(board, result)

  // Nothing comes before the first marked lesson, if it's ready to start and fits.
  claim if course.lessons.filter(counts).first() is some(first) {
    if can_start(course, first) and is_within_limits(board, [first]) { result.first() == first }
  }

  // An unmarked lesson is only here if a marked one has something to wait for.
  claim if course.lessons.all(it => not counts(it) or can_start(course, it)) { result.all(counts) }

  marked = board.course.lessons.filter(counts)
  if marked.is_empty() { return [] }
  paths = Paths(board.course)
  var list = List<Lesson>()
  for at, lesson in marked {
    invariant keeps_rules(board, list) and (at > 0 or list.is_empty())
    invariant every it in marked[..at] { is_settled(board, list, it) }
    invariant if at > 0 and can_start(course, marked[0]) and is_within_limits(board, [marked[0]]) {
      list.first() == marked[0]
    }

    invariant if marked.all(it => can_start(course, it)) { list.all(counts) }

    spec shorter = list
    add_marked(board, paths, lesson, edit list)
    prove list.sum(it => it.size) >= shorter.sum(it => it.size)
  }

  list
}

// Adds the lesson, after the wanted ones that it rests on, if they all fit and she can get to it.
fn add_marked(board: Board, paths: Paths, lesson: Lesson, edit list: List<Lesson>) {
  proved require keeps_rules(board, list) and board.course.lessons.has(lesson) and counts(lesson)
  proved require every it in board.course.lessons {
    not it.is_learned() or not paths.needs.has(it.id)
  }

  claim keeps_rules(board, list) and list.starts_with(old list)
  claim is_settled(board, list, lesson)
  claim if can_start(board.course, lesson) {
    every it in list[old list.size..] { it == lesson }
  }

  listed = Set.of(list.map(it => it.id))
  if listed.has(lesson.id) { return }
  missing = paths.brought_by(lesson, board.course, besides: listed) else return
  prove if can_start(board.course, lesson) { missing.is_empty() }
  left = board.budget() - list.sum(it => it.size)
  if missing.sum(it => it.size) + lesson.size > left { return }
  list = admit(board, list, paths.marked_first(missing) + [lesson.id])
}

// `brings` has the wanted lessons that a marked one rests on. `size` is that of the head of the
// list as far as that lesson, if it were there.
pub data Bundle { brings: List<Lesson>, size: Megabytes }

// What it would take to get each marked lesson that wasn't `chosen`, unless it rests on a stuck
// one.
pub fn left_out(course: Course, chosen: [LessonId]) -> Map<LessonId, Bundle> {
  var bundles = Map<LessonId, Bundle>(), ahead = Set<LessonId>()
  marked = course.lessons.filter(it => it.is_must_get)
  if marked.is_empty() { return bundles }
  (paths, wanted) = (Paths(course), course.column(:wanted))
  for lesson in marked {
    // One that she has ticked since still keeps what it rests on in the list.
    if chosen.has(lesson.id) {
      ahead.add(lesson.id)
      for id in paths.before(lesson) { ahead.add(id) }
    } else if counts(lesson) and paths.brought_by(lesson, course) is some(brings) {
      size = wanted.sum(it => if ahead.has(it.id) { it.size } else { 0 })
        + brings.sum(it => if ahead.has(it.id) { 0 } else { it.size })
        + lesson.size
      bundles[lesson.id] = Bundle { brings, size }
    }
  }

  bundles
}

// The order that these lessons would have in the list, if they were all wanted.
pub fn in_order(course: Course, lessons: [Lesson]) -> List<LessonId> {
  Paths(course).marked_first(lessons)
}

// What each unlearned lesson needs, and its usual place in the list.
type Paths { needs: Map<LessonId, List<LessonId>>, ranks: Map<LessonId, Size> }

fn Paths.new(course: Course) -> Paths {
  unlearned = course.lessons.filter(lesson => not lesson.is_learned())
  Paths { needs: Map.of(unlearned, it => (it.id, it.needs)), ranks: study.list_ranks(course) }
}

// The lessons that she has to get through before this one, however many steps back they are.
fn Paths.before(self, lesson: Lesson) -> Set<LessonId> {
  claim if lesson.needs.all(id => not @needs.has(id)) { result.is_empty() }

  var found = Set<LessonId>(), to_visit = lesson.needs
  while to_visit.pop() is some(id) {
    invariant if lesson.needs.all(it => not @needs.has(it)) {
      found.is_empty() and to_visit.all(it => not @needs.has(it))
    }

    if @needs.get(id) is some(needs) and found.add(id) { to_visit.extend(needs) }
  }

  found
}

// The wanted lessons that a marked one brings with it, or none if it rests on one that she's stuck
// on.
fn Paths.brought_by(
  self,
  lesson: Lesson,
  course: Course,
  besides: Set<LessonId> = Set(),
) -> List<Lesson>? {
  earlier = @before(lesson)
  if course.lessons.any(it => it.status == :stuck and earlier.has(it.id)) { return none }
  course.lessons.filter(
    it => it.status == :wanted and earlier.has(it.id) and not besides.has(it.id)
  )
}

// Puts each marked lesson in turn as early as it can go, and the others in their usual order.
fn Paths.marked_first(self, lessons: [Lesson]) -> List<LessonId> {
  claim if lessons.is_empty() { result.is_empty() }

  var ids = List<LessonId>(), rest: List<Lesson> = lessons
  while rest.find_where(it => it.is_must_get) is some(at) {
    invariant if lessons.is_empty() { ids.is_empty() and rest.is_empty() }

    marked = rest.remove(at)
    earlier = @before(marked)
    ids += @marked_first(rest.filter(it => earlier.has(it.id))) + [marked.id]
    rest.retain(it => not earlier.has(it.id))
  }

  ids + rest.map(it => it.id).sorted_by(id => @ranks[id])
}
