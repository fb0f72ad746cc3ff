// Proofs about ticking off the list on the trip's day. The page runs none of this.
import time
import ./board { Board, is_tick }
import ./downloads {
  are_starters, can_afford, can_afford_two, download_list, has_backup, keeps_rules,
}
import ./filling { fills_days }
import ./lesson { Lesson }
import ./study { can_start }

// Ticking any lesson of the list leaves the rest of it as it was, on a board of any size.
pub fn ticking_keeps_the_rest(board: Board, today: time.Date, at: Size) -> Bool {
  claim succeeds and result

  list = download_list(board, today)
  if board.trip.day > today or at >= list.size { return true }
  var after = board
  after.move(list[at].id, :on_phone)
  proof tick_is_found(board, list[at], after)
  download_list(after, today) == list[..at] + list[at + 1..]
}

proof fn tick_is_found(board: Board, lesson: Lesson, after: Board) {
  require is_tick(board, lesson, after)
  require after.taken.entry_list()
    == board.taken.entry_list() + [MapEntry { key: lesson.id, value: lesson.size }]
  claim after.before_last_tick() is some((before, ticked))
    and identical(before, board)
    and ticked == lesson

  proof maps_go_by_entries()
}

// What's left of a list after a tick gives her two subjects if the whole list did.
pub proof fn tick_keeps_backup(board: Board, list: [Lesson], at: Size, after: Board) {
  require at < list.size and keeps_rules(board, list) and is_tick(board, list[at], after)
  claim if has_backup(board.course, list) { has_backup(after.course, list.without(at)) }
  claim if can_afford_two(after, after.course) { can_afford_two(board, board.course) }

  (lessons, ticked) = (board.course.lessons, after.course.lessons)
  prove every i, it in lessons {
    can_start(board.course, it) == can_start(after.course, ticked[i])
  }

  prove list[at].size <= list.sum(it => it.size)
  prove every i in 0..lessons.size {
    every j in 0..lessons.size {
      if are_starters(after.course, ticked[i], ticked[j])
          and can_afford(after, ticked[i], ticked[j]) {
        are_starters(board.course, lessons[i], lessons[j])
          and can_afford(board, lessons[i], lessons[j])
      }
    }
  }
}

// She leaves town with the same lessons, and the same amount to spare, whichever are ticked so far.
pub proof fn tick_keeps_days_filled(board: Board, list: [Lesson], at: Size, after: Board) {
  require at < list.size and keeps_rules(board, list) and is_tick(board, list[at], after)
  require fills_days(board, board.course, list)
  claim fills_days(after, after.course, list.without(at))

  prove after.course.after_downloading(list.without(at)) == board.course.after_downloading(list)
}
