import ../rules/drawn { Subject }
import ../rules/samples { course_of, sample }

test "no two prerequisites on offer look the same, unless their titles and subjects both are" (
  drawn: List<(Bool, Subject)>,
) {
  course = course_of(drawn.map(((is_first, subject)) => {
    Lesson { ..sample(if is_first { "Week 1" } else { "Week 2" }), subject: subject.name }
  }))

  labels = course.lessons.map(lesson => option_for(course, lesson).label)
  expect Set.of(labels).size == Set.of(drawn).size
}
