// Proofs about ticking off the list on the trip's day. The page runs none of this.
import time
import ./board { Board, is_tick }
import ./course { is_unbegun }
import ./downloads { download_list }
import ./lesson { Lesson }
import ./list_rules {
  are_starters, can_afford, can_afford_two, fills_days, gets_marked, has_two, is_unmarked,
  keeps_rules, puts_marks_first,
}
import ./study { can_start }

// Ticking any lesson of the list leaves the rest of it as it was, on a board of any size.
pub fn ticking_keeps_the_rest(board: Board, today: time.Date, at: Size) -> Bool {
  claim succeeds and result

  list = download_list(board, today)
  if board.trip.day > today or at >= list.size { return true }
  var after = board
  after.move(list[at].id, :on_phone)
  prove after.taken.entry_list()
    == board.taken.entry_list() + [MapEntry { key: list[at].id, value: list[at].size }]
  prove is_tick(board.as_fetched(), list[at], after.as_fetched())
  proof tick_is_found(board.as_fetched(), list[at], after.as_fetched())
  download_list(after, today) == list[..at] + list[at + 1..]
}

proof fn tick_is_found(board: Board, lesson: Lesson, after: Board) {
  require is_tick(board, lesson, after)
  require after.taken.entry_list()
    == board.taken.entry_list() + [MapEntry { key: lesson.id, value: lesson.size }]
  claim after.before_last_tick() is some((before, ticked))
    and identical(before, board)
    and ticked == lesson

  proof maps_go_by_entries()
}

// What's left of a list after a tick still keeps the rules.
pub proof fn tick_keeps_rules(board: Board, list: [Lesson], at: Size, after: Board) {
  require at < list.size and keeps_rules(board, list) and is_tick(board, list[at], after)
  claim keeps_rules(after, list.without(at))
}

// What's left of the list's head once this line is ticked.
pub spec fn head_after(head: [Lesson], at: Int) -> [Lesson] {
  if 0 <= at < head.size { head.without(at) } else { head }
}

// What's left of a list after a tick gives her two subjects if the whole list did.
pub proof fn tick_keeps_starters(
  board: Board,
  head: [Lesson],
  list: [Lesson],
  at: Size,
  after: Board,
) {
  require at < list.size and keeps_rules(board, list) and is_tick(board, list[at], after)
  require list.starts_with(head)

  spec left = head_after(head, at)
  claim if has_two(board.course, list) { has_two(after.course, list.without(at)) }
  claim if can_afford_two(after, after.course, left) { can_afford_two(board, board.course, head) }

  (lessons, ticked) = (board.course.lessons, after.course.lessons)
  prove every i, it in lessons {
    can_start(board.course, it) == can_start(after.course, ticked[i])
  }

  tick_leaves_head(board, head, list, at)
  prove every i in 0..lessons.size {
    every j in 0..lessons.size {
      if are_starters(after.course, ticked[i], ticked[j])
          and can_afford(after, ticked[i], ticked[j], left) {
        are_starters(board.course, lessons[i], lessons[j])
          and can_afford(board, lessons[i], lessons[j], head)
      }
    }
  }
}

// A tick makes no room for a marked lesson that was left out.
pub proof fn tick_keeps_marked(
  board: Board,
  head: [Lesson],
  list: [Lesson],
  at: Size,
  after: Board,
) {
  require at < list.size and keeps_rules(board, list) and is_tick(board, list[at], after)
  require list.starts_with(head) and gets_marked(board, head)
  claim list.without(at).starts_with(head_after(head, at))
  claim gets_marked(after, head_after(head, at))
  claim is_unmarked(after) == is_unmarked(board)

  tick_leaves_head(board, head, list, at)
  prove every i, it in board.course.lessons {
    can_start(board.course, it) == can_start(after.course, after.course.lessons[i])
  }
}

proof fn tick_leaves_head(board: Board, head: [Lesson], list: [Lesson], at: Size) {
  require at < list.size and keeps_rules(board, list) and list.starts_with(head)

  spec left = head_after(head, at)
  spec paid = if at < head.size { 0 } else { list[at].size }
  claim head.has(list[at]) == (at < head.size)
  claim every it: Lesson { left.has(it) == (head.has(it) and it != list[at]) }
  claim left.sum(it => it.size) + list[at].size == head.sum(it => it.size) + paid
  claim head.sum(it => it.size) + paid <= list.sum(it => it.size)
}

// She leaves town with the same lessons, and the same amount to spare, whichever are ticked so far.
pub proof fn tick_keeps_days_filled(board: Board, list: [Lesson], at: Size, after: Board) {
  require at < list.size and keeps_rules(board, list) and is_tick(board, list[at], after)
  require fills_days(board, board.course, list)
  claim fills_days(after, after.course, list.without(at))

  prove after.course.after_downloading(list.without(at)) == board.course.after_downloading(list)
}

// A list that was chosen as if she had begun nothing is as good for the board that she really has.
pub proof fn beginning_keeps_marks_first(
  board: Board,
  fetched: Board,
  head: [Lesson],
  list: [Lesson],
) {
  require is_unbegun(board.course, fetched.course)
  require fetched.trip == board.trip and fetched.space == board.space
  require keeps_rules(fetched, list) and puts_marks_first(fetched, fetched.course, head, list)
  claim puts_marks_first(board, board.course, head, list)
  claim is_unmarked(fetched) == is_unmarked(board)

  (lessons, unbegun) = (board.course.lessons, fetched.course.lessons)
  prove every i, it in lessons {
    can_start(board.course, it) == can_start(fetched.course, unbegun[i])
  }

  prove gets_marked(board, head)
  prove if has_two(fetched.course, list) { has_two(board.course, list) }
  prove every i in 0..lessons.size {
    every j in 0..lessons.size {
      if are_starters(board.course, lessons[i], lessons[j])
          and can_afford(board, lessons[i], lessons[j], head) {
        are_starters(fetched.course, unbegun[i], unbegun[j])
          and can_afford(fetched, unbegun[i], unbegun[j], head)
      }
    }
  }

  prove if can_afford_two(board, board.course, head) {
    can_afford_two(fetched, fetched.course, head)
  }
}
