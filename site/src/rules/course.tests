import ./samples { course_of, sample, titles }

fn chain() -> Course {
  course_of([sample("M1"), sample("M2", needs: [1]), sample("M3", needs: [2]), sample("E1")])
}

test "a lesson can't need itself, or anything that rests on it" {
  var course = chain()
  for need in [1, 2, 3] {
    expect course.revise(Lesson { ..sample("M1", needs: [need]), id: 1 }) fails Refusal.circular
  }

  course.revise(Lesson { ..sample("M1", needs: [4]), id: 1 })
  expect course.resting_on(4).size == 3
}

test "revising a lesson keeps its status and progress" {
  var course = chain()
  course.set_status(1, :studying)
  course.set_progress(1, 2)
  course.revise(Lesson { ..sample("M1", minutes: 20), id: 1 })
  expect course.lessons[0].status == :studying and course.lessons[0].minutes_left() == 10
}

test "a lesson that's removed is no longer needed, and its id isn't used again" {
  var course = chain()
  course.remove(4)
  course.remove(1)
  expect course.lessons.map(lesson => lesson.needs) == [[], [2]]
  expect course.add(sample("E2", needs: [1, 3, 4, 5])) == 5
  expect course.lessons[2].needs == [3]
  expect course.remove(1) fails Refusal.no_such_lesson
}

test "a removed lesson's prerequisites are passed down, and none is needed twice" {
  var course = chain()
  course.revise(Lesson { ..sample("M3", needs: each([2], [2, 1], [1, 2])), id: 3 })
  course.remove(2)
  expect course.find(3)?.needs == [1]
}

test "a subject is the same whatever its case and accents" {
  var course = Course()
  for subject in ["Matemática", "English", "matematica"] {
    course.add(Lesson { ..sample("A"), subject })
  }

  expect course.subjects() == ["Matemática", "English"]

  // The only lesson in a subject can respell it.
  course.revise(Lesson { ..sample("A"), id: 2, subject: "ENGLISH" })
  expect course.subjects() == ["Matemática", "ENGLISH"]
}

test "lessons can be put in another order, which leaves the subjects in theirs" {
  var course = chain()
  course.place(4, 1)
  course.place(2, none)
  expect titles(course.lessons) == "E1 M1 M3 M2"
  expect course.subjects() == ["M", "E"]
}

test "a saved course that gives two lessons one id isn't read" {
  saved = json.encode(chain())
  expect json.try_decode<Course>(saved) == chain()
  expect json.try_decode<Course>(saved.replace(`"id":2`, `"id":1`)) is none
}
