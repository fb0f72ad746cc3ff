// Makes sure that the list doesn't stop short while there's still something useful that fits.
import ./board { Board }
import ./course { Course, is_further_on }
import ./lesson { Lesson }
import ./list_rules { fills_days, keeps_rules }
import ./study

// Each prerequisite is learned, or is part of the work that she can get through.
fn follows_on(course: Course, work: [Lesson], lesson: Lesson) -> Bool {
  lesson.needs.all(need => {
    work.any(it => it.id == need) or course.lessons.any(it => it.id == need and it.is_learned())
  })
}

// A search that has done its job leaves nothing for this to add.
pub fn top_up(board: Board, later: Course, start: [Lesson]) -> List<Lesson> {
  proved require is_further_on(board.course, later) and keeps_rules(board, start)
  claim keeps_rules(board, result) and fills_days(board, later, result)
  claim result.starts_with(start)

  var list: List<Lesson> = start
  loop {
    invariant keeps_rules(board, list) and list.starts_with(start)

    leaving = later.after_downloading(list)
    work = study.usable(leaving)
    if study.minutes_in(work) >= board.minutes_between_trips() { return list }
    left = board.budget() - list.sum(it => it.size)
    next = leaving.lessons.first_where(
      it => it.status == :wanted and it.size <= left and follows_on(leaving, work, it)
    ) else return list
    list.push(next)
  }
}
