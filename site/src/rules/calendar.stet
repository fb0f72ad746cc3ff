// Lays the work out over the days from today until the trip after the coming one.
import time
import ./board { Board }
import ./course { Course, is_further_on }
import ./lesson { Lesson, LessonId }
import ./study { minutes_in }
import ./trip { days_after }

part proofs/calendar

// The part of a lesson that falls on one day.
pub data Sitting { lesson: Lesson, minutes: Int }
pub data Day { key date: time.Date, sittings: List<Sitting> }

pub fn Day.minutes(self) -> Int { @sittings.sum(sitting => sitting.minutes) }

// What's usable now comes first. The rest of `work` has to wait for the trip's downloads.
pub fn lay_out(board: Board, work: [Lesson], today: time.Date) -> List<Day> {
  stored = study.usable(board.course)
  wait = board.trip.days_to_go(today)
  var queue = Deque<Sitting>(), days = List<Day>()
  line_up(edit queue, stored)
  for offset in 0..wait + board.trip.days_apart {
    if offset == wait {
      line_up(edit queue, work.filter(lesson => not stored.has(lesson)))
    }

    sittings = take_minutes(edit queue, board.daily_minutes)
    days.push(Day { date: days_after(today, offset), sittings })
  }

  days
}

// She gives these minutes to the lessons in `line`, one after another, and touches no others.
spec fn is_studied_in_turn(course: Course, line: [Lesson], minutes: Int, later: Course) -> Bool {
  every at, lesson in course.lessons {
    (line.has(lesson) or later.lessons[at] == lesson) and every turn, it in line {
      it != lesson or later.lessons[at] == lesson.after_studying(minutes - minutes_in(line[..turn]))
    }
  }
}

// This never counts on her to study a lesson that she's stuck on, or to begin one before she has
// finished its prerequisites.
spec fn is_honest_progress(course: Course, later: Course) -> Bool {
  every at, lesson in course.lessons {
    if later.lessons[at] != lesson {
      lesson.status is :on_phone | :studying and every need in lesson.needs {
        later.lessons.any(other => other.id == need and other.is_learned())
      }
    }
  }
}

// The course as it'll be when she reaches town, if she follows the calendar. It's only for planning
// the days from then on, and is never saved.
pub fn course_at_trip(board: Board, today: time.Date) -> Course {
  spec course = board.course
  spec wait = board.trip.days_to_go(today)
  claim is_further_on(course, result)
  claim is_studied_in_turn(course, study.usable(course), wait * board.daily_minutes, result)
  claim if wait == 0 { result == course }
  claim is_honest_progress(course, result)

  line = study.usable(board.course)
  minutes = board.trip.days_to_go(today) * board.daily_minutes
  var studied = Map<LessonId, Int>(), left = minutes
  for turn, lesson in line {
    invariant left == minutes - minutes_in(line[..turn])
    invariant every at, it in line[..turn] {
      studied.get(it.id) == minutes - minutes_in(line[..at])
    }

    invariant every id, _ in studied { line[..turn].any(it => it.id == id) }

    studied[lesson.id] = left
    left -= lesson.minutes_left()
  }

  later = board.course.after_studying(studied)
  proof turns_are_honest(course, line, minutes, later)
  later
}

fn line_up(edit queue: Deque<Sitting>, lessons: [Lesson]) {
  for lesson in lessons {
    queue.push_back(Sitting { lesson, minutes: lesson.minutes_left() })
  }
}

// A lesson that doesn't fit is split, and the rest of it goes back to the front of the queue.
fn take_minutes(edit queue: Deque<Sitting>, minutes: Int) -> List<Sitting> {
  var sittings = List<Sitting>(), left = minutes
  while left > 0 and queue.pop_front() is some(next) {
    spent = min(left, next.minutes)
    sittings.push(Sitting { lesson: next.lesson, minutes: spent })
    if spent < next.minutes {
      queue.push_front(Sitting { ..next, minutes: next.minutes - spent })
    }

    left -= spent
  }

  sittings
}
