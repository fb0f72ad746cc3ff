// Lays the work out over the days from today until the trip after the coming one.
import time
import ./board { Board }
import ./course { Course, is_further_on }
import ./lesson { Lesson, LessonId }
import ./study
import ./trip { days_after }

// The part of a lesson that falls on one day.
pub data Sitting { lesson: Lesson, minutes: Int }
pub data Day { key date: time.Date, sittings: List<Sitting> }

pub fn Day.minutes(self) -> Int { @sittings.sum(sitting => sitting.minutes) }

// What's usable now comes first. The rest of `work` has to wait for the trip's downloads.
pub fn lay_out(board: Board, work: [Lesson], today: time.Date) -> List<Day> {
  stored = study.usable(board.course)
  wait = board.trip.days_to_go(today)
  var queue = Deque<Sitting>(), days = List<Day>()
  line_up(edit queue, stored)
  for offset in 0..wait + board.trip.days_apart {
    if offset == wait {
      line_up(edit queue, work.filter(lesson => not stored.has(lesson)))
    }

    sittings = take_minutes(edit queue, board.daily_minutes)
    days.push(Day { date: days_after(today, offset), sittings })
  }

  days
}

// The course as it'll be when she reaches town, if she follows the calendar. It's only for planning
// the days from then on, and is never saved.
pub fn course_at_trip(board: Board, today: time.Date) -> Course {
  claim is_further_on(board.course, result)

  var studied = Map<LessonId, Int>()
  for day in lay_out(board, [], today)[..board.trip.days_to_go(today)] {
    for sitting in day.sittings {
      studied.get_or_insert(sitting.lesson.id, 0) += sitting.minutes
    }
  }

  board.course.after_studying(studied)
}

fn line_up(edit queue: Deque<Sitting>, lessons: [Lesson]) {
  for lesson in lessons {
    queue.push_back(Sitting { lesson, minutes: lesson.minutes_left() })
  }
}

// A lesson that doesn't fit is split, and the rest of it goes back to the front of the queue.
fn take_minutes(edit queue: Deque<Sitting>, minutes: Int) -> List<Sitting> {
  var sittings = List<Sitting>(), left = minutes
  while left > 0 and queue.pop_front() is some(next) {
    spent = min(left, next.minutes)
    sittings.push(Sitting { lesson: next.lesson, minutes: spent })
    if spent < next.minutes {
      queue.push_front(Sitting { ..next, minutes: next.minutes - spent })
    }

    left -= spent
  }

  sittings
}
