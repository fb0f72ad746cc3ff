import ./samples { course_of, sample, titles }

test "a prerequisite is pulled ahead of the first lesson that needs it, and listed once" {
  var course =
    course_of([sample("M1"), sample("M2", needs: [1]), sample("E1"), sample("M3", needs: [2, 1])])
  course.place(3, 1)
  course.place(4, 1)
  expect titles(course.lessons) == "E1 M3 M1 M2"
  expect titles(prerequisites_first(course.lessons)) == "E1 M1 M2 M3"
}

test "a stored lesson is no use until all that it rests on is at hand" {
  course = course_of([
    sample("M1"),
    sample("M2", needs: [1], status: :on_phone),
    sample("M3", needs: [2], status: :on_phone),
    sample("E1", status: :deleted),
    sample("E2", needs: [4], status: :on_phone),
  ])

  expect titles(usable(course)) == "E2"
  expect titles(usable(course, course.lessons[..1])) == "M1 M2 M3 E2"
}

test "getting stuck also stops other subjects that rest on that one" {
  var course = course_of([
    sample("M1", status: :studying),
    sample("P1", needs: [1], status: :on_phone),
    sample("E1", status: :on_phone),
  ])

  expect titles(usable(course)) == "M1 P1 E1"
  expect titles(usable(course, without_subject: "M")) == "E1"
  course.set_status(1, :stuck)
  expect titles(usable(course)) == "E1"
}

test "the next lesson is one that she has begun, unless she's stuck in its subject" {
  var course = course_of([
    sample("M1", status: :on_phone),
    sample("E1", status: :on_phone),
    sample("M2", status: :studying),
    sample("S1"),
  ])

  expect next_lesson(course)?.title == "M2"
  expect next_lesson(course, other_than: "M")?.title == "E1"
  course.set_status(3, :stuck)
  expect next_lesson(course)?.title == "E1"
  course.set_status(2, :learned)
  expect next_lesson(course)?.title == "M1"
  expect next_lesson(course, other_than: "M") is none
}
