// A lemma for the claims on the course at the trip's day.
part of calendar

// A lesson only gets time once all those ahead of it in the line are finished.
proof fn turns_are_honest(course: Course, line: [Lesson], minutes: Int, later: Course) {
  require study.is_doable(course, [], line) and is_further_on(course, later)
  require minutes >= 0
  require is_studied_in_turn(course, line, minutes, later)
  claim is_honest_progress(course, later)

  prove every turn in 0..line.size {
    every earlier in 0..turn {
      minutes_in(line[..earlier]) + line[earlier].minutes_left() <= minutes_in(line[..turn])
    }
  }

  prove every turn in 0..line.size {
    if minutes > minutes_in(line[..turn]) {
      every it in line[..turn] {
        later.lessons.any(other => other.id == it.id and other.is_learned())
      }
    }
  }
}
