// Helpers that the rules' tests share.
import time
import ./board { Board }
import ./course { Course }
import ./downloads { download_list }
import ./lesson { FileSize, Lesson, LessonId, Status, StudyMinutes }
import ./trip { Amount, DaysApart, Trip }

// A title's first letter is its subject, so "M1" and "M2" are in one subject and "E1" in another.
pub fn sample(
  title: Str,
  size: FileSize = 10,
  minutes: StudyMinutes = 60,
  needs: List<LessonId> = [],
  status: Status = :wanted,
) -> Lesson {
  Lesson { title, subject: title.first_bytes(1), size, minutes, needs, status }
}

// The lessons get the ids 1, 2, 3 and so on.
pub fn course_of(lessons: [Lesson]) -> Course {
  var course = Course()
  for lesson in lessons { course.add(lesson) }

  course
}

pub fn titles(lessons: [Lesson]) -> Text { lessons.map(lesson => lesson.title).join(" ") }

pub fn january(day: Int) -> time.Date { time.Date.of(2027, 1, day) else panic("no such day") }

// The trip is on January 10, and she studies for an hour a day.
pub fn board_of(
  lessons: [Lesson],
  data: Amount = 1000,
  space: Amount = 1000,
  days: DaysApart = 7,
) -> Board {
  Board(course_of(lessons), Trip(january(10), data, days_apart: days), space, 60)
}

// The download list on this day of January.
pub fn list_for(board: Board, today: Int = 10) -> List<Lesson> {
  download_list(board, january(today)).lessons
}

pub fn listed(board: Board, today: Int = 10) -> Text { titles(list_for(board, today: today)) }

// One lesson is on the phone, and the only other one in its subject is last in Wanted.
pub fn english_and_math(greetings_minutes: StudyMinutes = 60) -> List<Lesson> {
  (english, math) =
    (Lesson { ..sample(""), subject: "English" }, Lesson { ..sample(""), subject: "Math" })
  [
    Lesson { ..english, title: "Greetings", minutes: greetings_minutes, status: :on_phone },
    Lesson { ..math, title: "Fractions" },
    Lesson { ..math, title: "Decimals", needs: [2] },
    Lesson { ..math, title: "Percentages", needs: [3] },
    Lesson { ..english, title: "Numbers", size: 5, needs: [1] },
  ]
}

// There's room for Fractions, Decimals and Greetings, and for nothing more.
pub fn two_chains(trip_day: time.Date) -> Board {
  (math, english) =
    (Lesson { ..sample(""), subject: "Math" }, Lesson { ..sample(""), subject: "English" })
  lessons = [
    Lesson { ..math, title: "Fractions", size: 30 },
    Lesson { ..math, title: "Decimals", needs: [1] },
    Lesson { ..math, title: "Percentages", needs: [2] },
    Lesson { ..english, title: "Greetings" },
    Lesson { ..english, title: "Numbers", size: 25, needs: [4] },
  ]

  Board(course_of(lessons), Trip(trip_day, 200), 50, 60)
}

// Volcanoes is last in Wanted, and smaller lessons give more hours.
pub fn with_volcanoes(trip_day: time.Date) -> Board {
  var board = two_chains(trip_day)
  board.add(Lesson { title: "Volcanoes", subject: "Science", size: 35, minutes: 30 })
  board
}

// Marks the lessons that have these titles as ones that she must get.
pub fn marking(take board: Board, marks: Str) -> Board {
  for lesson in copy board.course.lessons {
    if marks.words().list().has(lesson.title) { board.set_must_get(lesson.id, true) }
  }

  board
}
