// The head of the download list: the lessons that she must get, and what they rest on.
import ./board { Board }
import ./course { Course }
import ./downloads { admit, is_within_limits, keeps_rules }
import ./lesson { Lesson, LessonId }
import ./study { can_start }

// The mark only counts while the lesson is wanted.
pub fn counts(lesson: Lesson) -> Bool {
  claim result == (lesson.is_must_get and lesson.status == :wanted)

  lesson.is_must_get and lesson.status == :wanted
}

// Takes each marked lesson in turn, with the wanted lessons that it rests on, if they all fit.
pub fn head_of_list(board: Board) -> List<Lesson> {
  claim keeps_rules(board, result)

  marked = board.course.lessons.filter(counts)
  if marked.is_empty() { return [] }
  paths = Paths(board.course)
  var list = List<Lesson>(), listed = Set<LessonId>()
  for lesson in marked {
    if listed.has(lesson.id) { continue }
    earlier = paths.before(lesson)
    if board.course.lessons.any(it => it.status == :stuck and earlier.has(it.id)) { continue }
    missing = board.course.lessons.filter(
      it => it.status == :wanted and earlier.has(it.id) and not listed.has(it.id)
    )

    left = board.budget() - list.sum(it => it.size)
    if missing.sum(it => it.size) + lesson.size > left { continue }
    ids = paths.marked_first(missing) + [lesson.id]
    list = admit(board, list, ids)
    for id in ids { listed.add(id) }
  }

  list
}

// The order that these lessons would have in the list, if they were all wanted.
pub fn in_order(course: Course, lessons: [Lesson]) -> List<LessonId> {
  Paths(course).marked_first(lessons)
}

// What each unlearned lesson needs, and its usual place in the list.
type Paths { needs: Map<LessonId, List<LessonId>>, ranks: Map<LessonId, Size> }

fn Paths.new(course: Course) -> Paths {
  unlearned = course.lessons.filter(lesson => not lesson.is_learned())
  Paths { needs: Map.of(unlearned, it => (it.id, it.needs)), ranks: study.list_ranks(course) }
}

// The lessons that she has to get through before this one, however many steps back they are.
fn Paths.before(self, lesson: Lesson) -> Set<LessonId> {
  var found = Set<LessonId>(), to_visit = lesson.needs
  while to_visit.pop() is some(id) {
    if @needs.get(id) is some(needs) and found.add(id) { to_visit.extend(needs) }
  }

  found
}

// Puts each marked lesson in turn as early as it can go, and the others in their usual order.
fn Paths.marked_first(self, lessons: [Lesson]) -> List<LessonId> {
  var ids = List<LessonId>(), rest: List<Lesson> = lessons
  while rest.find_where(it => it.is_must_get) is some(at) {
    marked = rest.remove(at)
    earlier = @before(marked)
    ids += @marked_first(rest.filter(it => earlier.has(it.id))) + [marked.id]
    rest.retain(it => not earlier.has(it.id))
  }

  ids + rest.map(it => it.id).sorted_by(id => @ranks[id])
}
