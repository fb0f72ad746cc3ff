// What can be deleted from the phone to make room.
import ./board { Board }
import ./course { Course }
import ./lesson { Lesson, Megabytes }

pub fn total_size(lessons: [Lesson]) -> Megabytes { lessons.sum(lesson => lesson.size) }

// The unfinished lessons that need this one, and so might send her back to it.
pub fn still_needed_by(course: Course, lesson: Lesson) -> List<Lesson> {
  course.needing(lesson.id).filter(later => not later.is_learned())
}

// The largest come first, but any that she might want to look back at come after all the others.
pub fn deletable(course: Course) -> List<Lesson> {
  // Nothing unfinished or marked for reference is suggested, and nor is a file that's already gone.
  claim every lesson in result {
    course.lessons.has(lesson) and lesson.status == :learned and not lesson.is_reference
  }

  // Everything else is.
  claim every lesson in course.lessons {
    if lesson.status == :learned and not lesson.is_reference { result.has(lesson) }
  }

  var found = course.lessons.filter(
    lesson => lesson.is_learned() and lesson.has_file() and not lesson.is_reference
  )
  found.sort_by(lesson => (not still_needed_by(course, lesson).is_empty(), -lesson.size.units))
  found
}

// The learned lessons that stay on the phone because she has marked them.
pub fn kept(course: Course) -> List<Lesson> {
  course.lessons.filter(lesson => lesson.status == :learned and lesson.is_reference)
}

// Records that she has deleted all that was suggested.
pub fn delete_all(edit board: Board) {
  // No lesson that she still has a use for is touched.
  spec in_use = old board.course.lessons.filter(it => not it.is_learned() or it.is_reference)
  claim every lesson in in_use { board.course.lessons.has(lesson) }

  for lesson in deletable(board.course) {
    invariant every it in in_use { board.course.lessons.has(it) }

    board.set_status(lesson.id, :deleted) catch _ { panic("a suggested lesson is on the board") }
  }
}
