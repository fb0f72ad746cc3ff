import ./samples { course_of, sample, titles }

fn proposed(
  lessons: [Lesson],
  budget: Megabytes,
  minutes: Int,
  uses_spare_data: Bool = false,
) -> Text {
  course = course_of(lessons)
  ids = propose(course, Goal { budget, minutes, backup_minutes: 60, uses_spare_data }, [])
  titles(ids.filter_map(id => course.find(id)))
}

test "it follows her order, adds a second subject, and stops at enough" {
  lessons = [sample("M1"), sample("M2"), sample("M3"), sample("M4"), sample("E1"), sample("E2")]
  expect proposed(lessons, 1000, 180) == "M1 M2 E1"
  expect proposed(lessons, 50, 180, uses_spare_data: true) == "M1 M2 M3 M4 E1"
}

test "her first choice isn't dropped just because later ones would be enough without it" {
  lessons = [sample("M1", minutes: 20), sample("M2", minutes: 200), sample("M3")]
  expect proposed(lessons, 1000, 180) == "M1 M2"
}

test "it passes over a large lesson if smaller ones fill the days and that one can't" {
  lessons = [sample("M1", size: 25), sample("M2"), sample("M3"), sample("M4")]
  expect proposed(lessons, 30, 180) == "M2 M3 M4"
  expect proposed(lessons, 45, 180) == "M1 M2 M3"
}

test "a short lesson is worth fetching if it unlocks a long one that's stored" {
  lessons = [
    sample("M1"),
    sample("M2", minutes: 5),
    sample("M3", minutes: 200, needs: [2], status: :on_phone),
  ]
  expect proposed(lessons, 10, 180) == "M2"
}

test "a subject that rests on the first one is no backup" {
  lessons = [sample("M1"), sample("P1", needs: [1]), sample("E1", minutes: 10)]
  expect proposed(lessons, 20, 120) == "M1 E1"
}

test "nothing is fetched that rests on a lesson that she's stuck on" {
  lessons = [
    sample("M1", status: :stuck),
    sample("M2", needs: [1]),
    sample("M3", needs: [2]),
    sample("E1"),
  ]
  expect proposed(lessons, 1000, 600) == "E1"
}

test "on a board that's too large to search, it finds the small lessons behind the large ones" {
  videos = List.filled_by(150, n => sample("M{n}", size: 10, minutes: 10))
  readings = List.filled_by(150, n => sample("E{n}", size: 1, minutes: 60))
  course = course_of(videos + readings)
  goal = Goal { budget: 100, minutes: 6000, backup_minutes: 60, uses_spare_data: false }
  ids = propose(course, goal, [course.lessons[0], course.lessons[150]])
  expect ids.count(id => id <= 150) == 1 and ids.count(id => id > 150) == 90
}
