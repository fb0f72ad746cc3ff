// Helpers that the rules' tests share.
import ./course { Course }
import ./lesson { FileSize, Lesson, LessonId, Status, StudyMinutes }

// A title's first letter is its subject, so "M1" and "M2" are in one subject and "E1" in another.
pub fn sample(
  title: Str,
  size: FileSize = 10,
  minutes: StudyMinutes = 60,
  needs: List<LessonId> = [],
  status: Status = :wanted,
) -> Lesson {
  Lesson { title, subject: title.first_bytes(1), size, minutes, needs, status }
}

// The lessons get the ids 1, 2, 3 and so on.
pub fn course_of(lessons: [Lesson]) -> Course {
  var course = Course()
  for lesson in lessons { course.add(lesson) }

  course
}

pub fn titles(lessons: [Lesson]) -> Text { lessons.map(lesson => lesson.title).join(" ") }
