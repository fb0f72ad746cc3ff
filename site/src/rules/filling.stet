// Makes sure that the list doesn't stop short while there's still something useful that fits.
import ./board { Board }
import ./course { Course, is_further_on }
import ./downloads { is_within_limits, keeps_rules }
import ./lesson { Lesson }
import ./study

// Each prerequisite is learned, or is part of the work that she can get through.
fn follows_on(course: Course, work: [Lesson], lesson: Lesson) -> Bool {
  lesson.needs.all(need => {
    work.any(it => it.id == need) or course.lessons.any(it => it.id == need and it.is_learned())
  })
}

// She leaves town with work for every day until the next trip, or else there's no other wanted
// lesson that she could both afford and get to.
pub spec fn fills_days(board: Board, later: Course, list: [Lesson]) -> Bool {
  leaving = later.after_downloading(list)
  if study.usable(leaving) returns work {
    work.sum(it => it.minutes_left()) >= board.trip.days_apart * board.daily_minutes
      or every lesson in leaving.lessons {
        lesson.status != :wanted
          or not is_within_limits(board, list + [lesson])
          or any need in lesson.needs {
            every it in leaving.lessons { it.id != need or not (it.is_learned() or work.has(it)) }
          }
      }
  }
}

// A search that has done its job leaves nothing for this to add.
pub fn top_up(board: Board, later: Course, start: [Lesson]) -> List<Lesson> {
  proved require is_further_on(board.course, later) and keeps_rules(board, start)
  claim keeps_rules(board, result) and fills_days(board, later, result)
  claim result.starts_with(start)

  var list: List<Lesson> = start
  loop {
    invariant keeps_rules(board, list) and list.starts_with(start)

    leaving = later.after_downloading(list)
    work = study.usable(leaving)
    if study.minutes_in(work) >= board.trip.days_apart * board.daily_minutes { return list }
    left = board.budget() - list.sum(it => it.size)
    next = leaving.lessons.first_where(
      it => it.status == :wanted and it.size <= left and follows_on(leaving, work, it)
    ) else return list
    list.push(next)
  }
}
