// The check that a proposed lesson has to pass to get into the list.
import ./board { Board }
import ./course { Course }
import ./lesson { Lesson, LessonId }
import ./list_rules { keeps_rules }
import ./study { can_start }

// Adds each proposed lesson to the list if the rules allow it, and skips it if they don't.
pub fn admit(board: Board, start: [Lesson], proposal: [LessonId]) -> List<Lesson> {
  proved require keeps_rules(board, start)
  claim keeps_rules(board, result)
  claim result.starts_with(start)
  claim every lesson in result[start.size..] { proposal.has(lesson.id) }
  claim every lesson in board.course.lessons {
    if proposal.has(lesson.id) and lesson.status == :wanted and can_start(board.course, lesson) {
      result.has(lesson) or result.sum(it => it.size) + lesson.size > board.budget()
    }
  }

  var list: List<Lesson> = start
  var left = board.budget() - start.sum(lesson => lesson.size)
  for at, id in proposal {
    invariant keeps_rules(board, list) and left == board.budget() - list.sum(it => it.size)
    invariant list.starts_with(start) and every it in list[start.size..] { proposal.has(it.id) }
    invariant every it in board.course.lessons {
      if proposal[..at].has(it.id) and it.status == :wanted and can_start(board.course, it) {
        list.has(it) or it.size > left
      }
    }

    lesson = board.course.find(id) else continue
    if lesson.status != :wanted or list.has(lesson) or lesson.size > left { continue }
    if not lesson.needs.all(need => is_at_hand(board.course, list, need)) { continue }
    left -= lesson.size
    list.push(lesson)
  }

  list
}

// Whether a lesson is learned, stored or in the list.
pub fn is_at_hand(course: Course, list: [Lesson], id: LessonId) -> Bool {
  claim result
    == (course.lessons.any(it => it.id == id and (it.is_learned() or it.has_file()))
      or list.any(it => it.id == id))

  course.lessons.any(lesson => lesson.id == id and lesson.status != :wanted)
    or list.any(lesson => lesson.id == id)
}
