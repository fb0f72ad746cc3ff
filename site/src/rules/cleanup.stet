// What can be deleted from the phone to make room.
import ./board { Board, has_same_settings }
import ./course { Course }
import ./lesson { Lesson, Megabytes }

spec fn is_spare(lesson: Lesson) -> Bool { lesson.status == :learned and not lesson.is_reference }

// The lessons in `gone` are marked as deleted, and all else is as it was.
spec fn is_cleared(lessons: [Lesson], gone: [Lesson], after: [Lesson]) -> Bool {
  after.size == lessons.size and every at, lesson in lessons {
    after[at] == if gone.has(lesson) { lesson.with_status(:deleted) } else { lesson }
  }
}

pub fn total_size(lessons: [Lesson]) -> Megabytes { lessons.sum(lesson => lesson.size) }

// The unfinished lessons that need this one, and so might send her back to it.
pub fn still_needed_by(course: Course, lesson: Lesson) -> List<Lesson> {
  course.needing(lesson.id).filter(later => not later.is_learned())
}

// The largest come first, but any that she might want to look back at come after all the others.
pub fn deletable(course: Course) -> List<Lesson> {
  // Nothing unfinished or marked for reference is suggested, and nor is a file that's already gone.
  claim every lesson in result {
    course.lessons.has(lesson) and lesson.status == :learned and not lesson.is_reference
  }

  // Everything else is.
  claim every lesson in course.lessons {
    if lesson.status == :learned and not lesson.is_reference { result.has(lesson) }
  }

  // None is suggested twice, which would count its space twice.
  claim is_permutation(result, course.lessons.filter(is_spare))
  claim every at, lesson in result { not result[..at].has(lesson) }

  var found = course.lessons.filter(
    lesson => lesson.is_learned() and lesson.has_file() and not lesson.is_reference
  )
  found.sort_by(lesson => (not still_needed_by(course, lesson).is_empty(), -lesson.size.units))
  found
}

// The learned lessons that stay on the phone because she has marked them.
pub fn kept(course: Course) -> List<Lesson> {
  course.lessons.filter(lesson => lesson.status == :learned and lesson.is_reference)
}

// Records that she has deleted all that was suggested.
pub fn delete_all(edit board: Board) {
  // No lesson that she still has a use for is touched.
  spec before = old board.course.lessons
  spec in_use = before.filter(it => not it.is_learned() or it.is_reference)
  claim every lesson in in_use { board.course.lessons.has(lesson) }

  // Each of the others is marked as deleted, and gives back its space but no data.
  claim is_cleared(before, before.filter(is_spare), board.course.lessons)
  claim board.space == old board.space + before.filter(is_spare).sum(it => it.size)
  claim board.trip == old board.trip and has_same_settings(old board, board)

  spare = deletable(board.course)
  for at, lesson in spare {
    invariant is_cleared(before, spare[..at], board.course.lessons)
    invariant board.space == old board.space + spare[..at].sum(it => it.size)

    board.set_status(lesson.id, :deleted) catch _ { panic("a suggested lesson is on the board") }
  }
}
